// Laws about whole runs. This file is only here for its proofs, and users can't import it.
//
// The claims in macros.stet compare each call with script.stet, and would share a mistake there.
// These say what the person gets in the end, without positions or a script.
import ./macros { Macros, Outcome, Place, Progress, Repeat, Script, Step }
import ./steps { Library }

pub data Run { commands: List<Int>, outcome: Outcome }

// Plays a macro to its end, as a caller whose commands all work and who leaves prompts unanswered.
pub fn play_through(take macros: Macros<Int>, name: Str, times: Size, step_budget: Size) -> Run {
  require not macros.is_playing() and macros.steps_of(name) is not none

  spec library = (old macros).script().library
  spec wanted = commands_of(library, :call(name, :times(times)), step_budget + 1, step_budget + 1)

  // No command is added, left out or moved, at any depth of calls and repeats.
  claim succeeds and result.commands.is_prefix_of(wanted)
  claim if succeeds and result.outcome.ending is :finished { result.commands == wanted }

  var commands = List<Int>()
  macros.play(name, :times(times), step_budget)
  spec script = macros.script()
  proof passes_hold(script, [], name, :times(times), 0)
  _ = macros.next()
  loop {
    invariant identical(macros.script(), script) and macros.goes_on_with(macros.ahead())
    invariant commands + commands_at(script, macros.ahead()) == wanted

    proof unattended_steps_are_no_commands(script, macros.progress())
    match macros.next() {
      some(:command(command)) => {
        commands.push(command)
        macros.report(succeeded: true)
      }
      some(:prompt(_)) => macros.resume()
      some(:end_undo_group(outcome)) => return Run { commands, outcome }
      else => panic("the run had begun, and wasn't paused")
    }
  }
}

// The commands that a step stands for, with calls followed this deep.
spec fn commands_of(library: Library<Int>, step: Step<Int>, depth: Int, endless: Int) -> [Int] {
  decreases depth

  match step {
    :command(command) => [command]
    :call(name, repeat) if depth > 0 and library.has(name) => repeated(
      library[name].flat_map(inner => commands_of(library, inner, depth - 1, endless)),
      if repeat is :times(count) { count } else { endless },
    )
    else => []
  }
}

spec fn repeated(commands: [Int], times: Int) -> [Int] {
  if times <= 0 { [] } else { commands + repeated(commands, times - 1) }
}

spec fn commands_at(script: Script<Int>, positions: [[Place]]) -> [Int] {
  first = positions.first() else return []
  rest = commands_at(script, positions[1..])
  if script.step_at(first) is some(:command(command)) { [command] + rest } else { rest }
}

proof fn commands_at_join(script: Script<Int>, a: [[Place]], b: [[Place]]) {
  claim commands_at(script, a + b) == commands_at(script, a) + commands_at(script, b)
}

proof fn unattended_steps_are_no_commands(script: Script<Int>, now: Progress) {
  decreases now.ahead.size

  claim commands_at(script, script.run_unattended(now).ahead) == commands_at(script, now.ahead)

  if script.take_unattended(now) is some(later) { unattended_steps_are_no_commands(script, later) }
}

spec fn body_of(script: Script<Int>, callers: [Place], steps: [Step<Int>]) -> [Int] {
  steps.flat_map(
    inner => commands_of(
      script.library,
      inner,
      script.depth_left(callers) - 1,
      script.step_budget + 1,
    )
  )
}

proof fn passes_hold(script: Script<Int>, callers: [Place], name: Str, repeat: Repeat, pass: Int) {
  decreases (script.depth_left(callers), 2, script.pass_count(repeat) - pass)
  require pass >= 0

  claim commands_at(script, script.passes(callers, name, repeat, pass))
    == if script.depth_left(callers) > 0 and script.library.has(name) {
      repeated(body_of(script, callers, script.library[name]), script.pass_count(repeat) - pass)
    } else {
      []
    }

  if pass < script.pass_count(repeat) and script.depth_left(callers) > 0 {
    place = Place { macro_name: name, step: 0, pass, repeat }
    if script.library.has(name) { steps_hold(script, callers, place, 0) }
    passes_hold(script, callers, name, repeat, pass + 1)
    commands_at_join(
      script,
      script.steps(callers, place, 0),
      script.passes(callers, name, repeat, pass + 1),
    )
  }
}

proof fn steps_hold(script: Script<Int>, callers: [Place], place: Place, step: Int) {
  decreases (script.depth_left(callers), 1, script.step_count(place.macro_name) - step)
  require script.depth_left(callers) > 0 and script.library.has(place.macro_name)
  require 0 <= step <= script.library[place.macro_name].size

  claim commands_at(script, script.steps(callers, place, step))
    == body_of(script, callers, script.library[place.macro_name][step..])

  steps = script.library[place.macro_name]
  if step < steps.size {
    position = callers + [Place { ..place, step }]
    prove identical(script.step_at(position), some(steps[step]))
    if steps[step] is :call(name, repeat) {
      passes_hold(script, position, name, repeat, 0)
      commands_at_join(script, [position], script.passes(position, name, repeat, 0))
    }

    prove commands_at(script, script.step(position)) == commands_of(
      script.library,
      steps[step],
      script.depth_left(position),
      script.step_budget + 1,
    )
    steps_hold(script, callers, place, step + 1)
    commands_at_join(script, script.step(position), script.steps(callers, place, step + 1))
    prove identical(steps[step..], [steps[step]] + steps[step + 1..])
  }
}
