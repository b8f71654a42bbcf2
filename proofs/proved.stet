// The lemmas behind the laws in proved.stet.
part of proved

// The commands that are at these positions.
spec fn commands_at(script: Script<Int>, positions: [[Place]]) -> [Int] {
  first = positions.first() else return []
  rest = commands_at(script, positions[1..])
  if script.step_at(first) is some(:command(command)) { [command] + rest } else { rest }
}

proof fn commands_at_join(script: Script<Int>, a: [[Place]], b: [[Place]]) {
  claim commands_at(script, a + b) == commands_at(script, a) + commands_at(script, b)
}

proof fn unattended_steps_are_no_commands(script: Script<Int>, now: Progress) {
  decreases now.ahead.size

  claim commands_at(script, script.run_unattended(now).ahead) == commands_at(script, now.ahead)
  claim script.run_unattended(now).ahead.size <= now.ahead.size

  if script.take_unattended(now) is some(later) { unattended_steps_are_no_commands(script, later) }
}

// The commands of one pass through these steps.
spec fn body_of(script: Script<Int>, callers: [Place], steps: [Step<Int>]) -> [Int] {
  steps.flat_map(
    inner => commands_of(script.library, inner, script.depth_left(callers) - 1, horizon)
  )
}

// What script.stet writes out holds the same commands as `commands_of`.
proof fn passes_hold(script: Script<Int>, callers: [Place], name: Str, repeat: Repeat, pass: Int) {
  decreases (script.depth_left(callers), 2, script.pass_count(repeat) - pass)
  require pass >= 0

  claim commands_at(script, script.passes(callers, name, repeat, pass))
    == if script.depth_left(callers) > 0 and script.library.has(name) {
      repeated(body_of(script, callers, script.library[name]), script.pass_count(repeat) - pass)
    } else {
      []
    }

  if pass < script.pass_count(repeat) and script.depth_left(callers) > 0 {
    place = Place { macro_name: name, step: 0, pass, repeat }
    if script.library.has(name) { steps_hold(script, callers, place, 0) }
    passes_hold(script, callers, name, repeat, pass + 1)
    commands_at_join(
      script,
      script.steps(callers, place, 0),
      script.passes(callers, name, repeat, pass + 1),
    )
  }
}

proof fn steps_hold(script: Script<Int>, callers: [Place], place: Place, step: Int) {
  decreases (script.depth_left(callers), 1, script.step_count(place.macro_name) - step)
  require script.depth_left(callers) > 0 and script.library.has(place.macro_name)
  require 0 <= step <= script.library[place.macro_name].size

  claim commands_at(script, script.steps(callers, place, step))
    == body_of(script, callers, script.library[place.macro_name][step..])

  steps = script.library[place.macro_name]
  if step < steps.size {
    position = callers + [Place { ..place, step }]
    if steps[step] is :call(name, repeat) { passes_hold(script, position, name, repeat, 0) }

    prove commands_at(script, script.step(position))
      == commands_of(script.library, steps[step], script.depth_left(position), horizon)
    steps_hold(script, callers, place, step + 1)
    commands_at_join(script, script.step(position), script.steps(callers, place, step + 1))
  }
}

// The steps that are still to be issued, by the run or after its stop is taken up.
spec fn not_issued(macros: Macros<Int>) -> [[Place]] {
  if not macros.is_playing() {
    macros.script().starting_at(macros.stop_position() else [])
  } else if macros.is_report_due() or macros.is_canceled_too_late() {
    macros.script().after(macros.position())
  } else {
    macros.ahead()
  }
}

// Whether the only stop is the one that's about to be taken up, and no macro has changed.
spec fn is_on_course(macros: Macros<Int>, script: Script<Int>) -> Bool {
  identical(macros.script(), script)
    and identical(macros.current_script(), script)
    and macros.input() is none
    and if macros.is_starting() {
      macros.is_taken_up() and macros.ahead() == script.starting_at(macros.stop_position() else [])
    } else {
      not macros.is_playing() or macros.stop_position() is none
    }
}

// Whether `after` is `before` with one macro renamed, to a name that nothing had or called.
spec fn is_renaming(before: Library<Int>, after: Library<Int>, name: Str, new_name: Str) -> Bool {
  before.has(name)
    and not before.has(new_name)
    and (every caller: Text { not calls(before, caller, new_name) })
    and every each: Text {
      each == new_name or match before.get(each) {
        some(steps) => after.get(if each == name { new_name } else { each[..] }) is some(now)
          and identical(now[..], renamed(steps, name, new_name))
        none => not after.has(each)
      }
    }
}

proof fn renamed_call_holds(
  before: Library<Int>,
  after: Library<Int>,
  name: Str,
  new_name: Str,
  called: Str,
  repeat: Repeat,
  depth: Int,
) {
  decreases (depth, 0)
  require is_renaming(before, after, name, new_name) and called != new_name and depth >= 0

  claim commands_of(
    after,
    :call(if called == name { new_name } else { called }, repeat),
    depth,
    horizon,
  ) == commands_of(before, :call(called, repeat), depth, horizon)

  if depth > 0 and before.has(called) {
    renamed_steps_hold(before, after, name, new_name, before[called], depth - 1)
  }
}

proof fn renamed_steps_hold(
  before: Library<Int>,
  after: Library<Int>,
  name: Str,
  new_name: Str,
  steps: [Step<Int>],
  depth: Int,
) {
  decreases (depth, 1 + steps.size)
  require is_renaming(before, after, name, new_name) and depth >= 0
  require every step in steps { step is not :call(called, _) or called != new_name }

  claim renamed(steps, name, new_name).flat_map(inner => commands_of(after, inner, depth, horizon))
    == steps.flat_map(inner => commands_of(before, inner, depth, horizon))

  if steps.last() is some(last) {
    if last is :call(called, repeat) {
      renamed_call_holds(before, after, name, new_name, called, repeat, depth)
    }

    renamed_steps_hold(before, after, name, new_name, steps[..steps.size - 1], depth)
  }
}

// The rest is for macros that are only commands.

spec fn are_just(steps: [Step<Int>], commands: [Int]) -> Bool {
  steps.size == commands.size
    and every at, step in steps { step is :command(command) and command == commands[at] }
}

proof fn plain_steps_hold(
  library: Library<Int>,
  steps: [Step<Int>],
  commands: [Int],
  depth: Int,
  endless: Int,
) {
  decreases steps.size
  require are_just(steps, commands)

  claim steps.flat_map(inner => commands_of(library, inner, depth, endless)) == commands

  if not steps.is_empty() {
    plain_steps_hold(
      library,
      steps[..steps.size - 1],
      commands[..commands.size - 1],
      depth,
      endless,
    )
  }
}

spec fn are_plain(script: Script<Int>, positions: [[Place]]) -> Bool {
  every position in positions { script.step_at(position) is none | some(:command(_)) }
}

spec fn can_finish(script: Script<Int>, now: Progress) -> Bool {
  are_plain(script, now.ahead) and now.ahead.size <= now.steps_left
}

proof fn still_can_finish(script: Script<Int>, now: Progress) {
  decreases now.ahead.size
  require can_finish(script, now)

  claim can_finish(script, script.run_unattended(now))

  if script.take_unattended(now) is some(later) { still_can_finish(script, later) }
}

proof fn plain_passes(script: Script<Int>, name: Str, times: Size, pass: Int) {
  decreases times - pass
  require 0 <= pass <= times and script.library.has(name)
  require script.library[name].all(step => step is :command(_))

  spec positions = script.passes([], name, :times(times), pass)

  claim are_plain(script, positions)
  claim positions.size == (times - pass) * script.step_count(name)

  if pass < times {
    plain_steps(script, Place { macro_name: name, step: 0, pass, repeat: :times(times) }, 0)
    plain_passes(script, name, times, pass + 1)
  }
}

proof fn plain_steps(script: Script<Int>, place: Place, step: Int) {
  decreases script.step_count(place.macro_name) - step
  require 0 <= step <= script.step_count(place.macro_name) and script.library.has(place.macro_name)
  require script.library[place.macro_name].all(each => each is :command(_))

  claim are_plain(script, script.steps([], place, step))
  claim script.steps([], place, step).size == script.step_count(place.macro_name) - step

  if step < script.step_count(place.macro_name) { plain_steps(script, place, step + 1) }
}
