// Laws about whole runs. This file is only here for its proofs, and users can't import it.
//
// The claims in macros.stet compare each call with script.stet, and would share a mistake there.
// These say what the person gets in the end, without positions or a script.
part proofs/proved

import ./calls { calls }
import ./history { taken_back }
import ./macros { Macros, Outcome, Place, Progress, Repeat, Script, Step }
import ./renaming { renamed }
import ./script { horizon }
import ./steps { Library }

pub data Run { commands: List<Int>, outcome: Outcome }

// A macro does what I did, in the order that I did it, as many times as I asked.
pub fn record_and_replay(commands: [Int], times: Size, step_budget: Size) -> Run {
  require times * max(commands.size, 1) <= step_budget

  claim succeeds
    and result.outcome.ending is :finished
    and result.commands == repeated(commands, times)

  var macros = Macros<Int>.new()
  macros.start_recording("m")
  for done, command in commands {
    invariant not macros.is_playing()
    invariant macros.recording is some(recording)
      and recording.name == "m"
      and are_just(recording.steps, commands[..done])

    macros.record(command)
  }

  macros.stop_recording()
  proof plain_steps_hold(
    macros.script().library,
    macros.script().library["m"],
    commands,
    horizon - 1,
    horizon,
  )
  play_through(macros, "m", times, step_budget)
}

// Plays a macro to its end, as a caller whose commands all work and who leaves prompts unanswered.
pub fn play_through(take macros: Macros<Int>, name: Str, times: Size, step_budget: Size) -> Run {
  require not macros.is_playing() and macros.steps_of(name) is not none
  proved require not macros.leads_to_replaced_steps([:call(name, :times(times))])

  spec library = (old macros).script().library
  spec wanted = commands_of(library, :call(name, :times(times)), horizon, horizon)

  claim never panics
  claim terminates

  // No command is added, left out or moved, at any depth of calls and repeats.
  claim succeeds and result.commands.is_prefix_of(wanted)
  claim if succeeds and result.outcome.ending is :finished { result.commands == wanted }

  // A macro that's only commands isn't cut off while its budget lasts.
  spec should_finish = library[name].all(step => step is :command(_))
    and times * max(library[name].size, 1) <= step_budget
  claim if succeeds and should_finish { result.outcome.ending is :finished }

  var commands = List<Int>()
  macros.play(name, :times(times), step_budget)
  spec script = macros.script()
  proof passes_hold(script, [], name, :times(times), 0)
  prove commands_at(script, macros.ahead()) == wanted by {
    unfold commands_of(library, :call(name, :times(times)), horizon, horizon) 1
  }

  proof if should_finish { plain_passes(script, name, times, 0) }
  _ = macros.next()
  loop {
    decreases macros.ahead().size
    invariant identical(macros.script(), script) and macros.goes_on_with(macros.ahead())
    invariant commands + commands_at(script, macros.ahead()) == wanted
    invariant if should_finish { can_finish(script, macros.progress()) }

    proof if should_finish { still_can_finish(script, macros.progress()) }
    proof unattended_steps_are_no_commands(script, macros.progress())
    match macros.next() {
      some(:command(command)) => {
        commands.push(command)
        macros.report(succeeded: true)
      }
      some(:prompt(_)) => macros.resume()
      some(:end_undo_group(outcome)) => return Run { commands, outcome }
      else => panic("the run had begun, and wasn't paused")
    }
  }
}

pub type Act = take_event | report_success | resume | cancel | take_up(step_budget: Size)
pub data Work { commands: List<Int>, is_complete: Bool }

// However often a run is canceled or runs out of steps, taking it up again does what the unbroken
// run would have done. The caller makes these calls in any order, and ignores those that are
// refused.
pub fn play_in_parts(
  take macros: Macros<Int>,
  name: Str,
  times: Size,
  step_budget: Size,
  acts: [Act],
) -> Work {
  require not macros.is_playing() and macros.recording is none and macros.steps_of(name) is not none

  spec library = (old macros).script().library
  spec wanted = commands_of(library, :call(name, :times(times)), horizon, horizon)

  // No command is done twice, and none is lost: there's a run or a stop until all have been done.
  claim succeeds and result.commands.is_prefix_of(wanted)
  claim if succeeds and result.is_complete { result.commands == wanted }

  var commands = List<Int>()
  macros.forget_stop()
  macros.play(name, :times(times), step_budget)
  spec script = macros.script()
  proof passes_hold(script, [], name, :times(times), 0)
  prove commands_at(script, macros.ahead()) == wanted by {
    unfold commands_of(library, :call(name, :times(times)), horizon, horizon) 1
  }

  _ = macros.next()
  for act in acts {
    invariant is_on_course(macros, script)
    invariant commands + commands_at(script, not_issued(macros)) == wanted

    match act {
      :take_event => if take_event(edit macros) is some(command) { commands.push(command) }
      :report_success => macros.report(succeeded: true) catch _ {}
      :resume => macros.resume() catch _ {}
      :cancel => macros.cancel()
      :take_up(budget) => macros.take_up(:again, budget) catch _ {}
    }
  }

  Work { commands, is_complete: not macros.is_playing() and macros.stop_position() is none }
}

// Takes one event, and returns its command if it has one.
fn take_event(edit macros: Macros<Int>) -> Int? {
  spec script = (old macros).script()

  proved require is_on_course(macros, macros.script())

  claim is_on_course(macros, script)
  claim commands_at(script, not_issued(old macros))
    == (if result is some(command) { [command] } else { [] })
      + commands_at(script, not_issued(macros))

  spec before = macros
  spec reached = script.run_unattended(macros.progress())
  proof unattended_steps_are_no_commands(script, macros.progress())
  event = macros.next() catch _ { none }
  prove if not before.is_ready() {
    not_issued(macros) == not_issued(before) and event is not some(:command(_))
  }

  prove if before.is_ready() { not_issued(before) == before.ahead() }
  prove if before.is_ready() and event is not some(:command(_)) {
    not_issued(macros) == reached.ahead
  }

  prove if event is some(:command(_)) { not_issued(macros) == reached.ahead[1..] }
  if event is some(:command(command)) { command } else { none }
}

// A command that's taken back leaves the recording as if it had never been given.
pub fn record_and_take_back(edit macros: Macros<Int>, command: Int) {
  proved require macros.is_faithful()

  claim identical(macros.recording, old macros.recording)
  claim identical(macros.given(), (old macros).given())

  macros.record(command)
  _ = macros.take_back()
}

// So does a run that's canceled before it begins.
pub fn play_and_cancel(edit macros: Macros<Int>, name: Str, repeat: Repeat) {
  proved require macros.is_faithful()

  claim identical(macros.recording, old macros.recording)
  claim identical(macros.given(), (old macros).given())

  macros.play(name, repeat)
  macros.cancel()
}

// Taking back several at once leaves just what taking them back one by one would, and as many go.
pub fn take_back_both_ways(
  edit at_once: Macros<Int>,
  edit one_by_one: Macros<Int>,
  count: Size,
) -> (Size, Size) {
  proved require at_once.is_faithful() and identical(at_once, one_by_one)

  claim result.0 == result.1
  claim identical(at_once.recording, one_by_one.recording)
  claim identical(at_once.given(), one_by_one.given())

  var taken: Size = 0
  for done in 0..count {
    invariant one_by_one.is_faithful() and one_by_one.recording?.name == at_once.recording?.name
    invariant identical(
      one_by_one.given(),
      if at_once.is_playing() { at_once.given() } else { taken_back(at_once.given(), done) },
    )
    invariant taken == at_once.given().size - one_by_one.given().size

    if one_by_one.take_back() { taken += 1 }
  }

  (at_once.take_back_several(count), taken)
}

// A rename changes no macro's commands, at any depth, unless a call was waiting for the new name.
pub fn rename_and_compare(
  edit macros: Macros<Int>,
  name: Str,
  new_name: Str,
  played: Str,
  repeat: Repeat,
) {
  spec before = (old macros).current_script().library
  spec played_now = if played == name { new_name } else { played }

  proved require macros.steps_of(played) is not none
  proved require every caller: Text { not calls(macros.current_script().library, caller, new_name) }

  claim if succeeds {
    commands_of(macros.current_script().library, :call(played_now, repeat), horizon, horizon)
      == commands_of(before, :call(played, repeat), horizon, horizon)
  }

  macros.rename(name, new_name)
  spec after = macros.current_script().library
  proof if name != new_name {
    renamed_call_holds(before, after, name, new_name, played, repeat, horizon)
  }
}

// The commands that a step stands for, with calls followed this deep, and with `endless` passes for
// a repetition until failure. The law puts both limits out of the budget's reach.
spec fn commands_of(library: Library<Int>, step: Step<Int>, depth: Int, endless: Int) -> [Int] {
  decreases depth

  match step {
    :command(command) => [command]
    :call(name, repeat) if depth > 0 and library.has(name) => repeated(
      library[name].flat_map(inner => commands_of(library, inner, depth - 1, endless)),
      if repeat is :times(count) { count } else { endless },
    )
    else => []
  }
}

spec fn repeated(commands: [Int], times: Int) -> [Int] {
  if times <= 0 { [] } else { commands + repeated(commands, times - 1) }
}
