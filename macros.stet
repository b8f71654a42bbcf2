// Records a person's commands as macros, and plays them back. This file has the type, and each part
// has one subject's methods and rules.

pub module

part macros/editing, macros/recording, macros/counting, macros/playing, macros/taking_up

// A panic in the middle of a run would take the person's unsaved work with it.
must not panic
must terminate

import ./calls { calls, has_chain_from, leads_to, own_steps_add_no_chain }
import ./counters { Counters }
import ./edits { have_gained }
import ./history { History, taken_back }
import ./outcome
import ./playback { Playback }
import ./problem
import ./renaming { callers_of, rename_macro, renamed }
import ./script
import ./steps { Library }
import ./stop { Stop }

pub type Ending = outcome.Ending
pub type Event<Command: Owned> = playback.Event<Command>
pub type Outcome = outcome.Outcome
pub type Place = outcome.Place
pub type Problem = problem.Problem
pub type Progress = script.Progress
pub type Repeat = steps.Repeat
pub type Script<Command: Owned> = script.Script<Command>
pub type Step<Command: Owned> = steps.Step<Command>
pub type Way = stop.Way

// One person's macros, with the one that they're recording and the one that's playing.
pub type Macros<Command: Owned + Copy> {
  // Runs and copies of this value share it. In JavaScript, an isolated task or a server's request,
  // each `edit_value` copies all of it, so a method should make just one.
  library: Frozen<Library<Command>>,
  counters: Counters = Counters.new(),
  merge: fn(Command, Command) -> Command?,
  pub readonly recording: Recording<Command>? = none,
  history: History<Command> = History.new(),  // What that recording was given.
  // It's dropped when it's over. It shares the library, which the next edit would have to copy.
  run: Playback<Command>? = none,
  stop: Stop<Command>? = none,
  // Whether the latest closing marker left a stop. The outcome doesn't say, for a canceled run.
  pub readonly last_run_left_stop: Bool = false,
}
  // A claim about every method can only stand here. So these name the parts' rules, and list the
  // only methods that may change each thing. A method that's added later may change none of them.
  //
  // Editing. Only an edit that's asked for by name may spoil a macro. A save may replace one too.
  claim every pub method except [define, replace_steps, remove, rename] {
    @has_spoiled_no_macro(since: old self)
  }

  claim every pub method except [define, replace_steps, remove, rename, stop_recording] {
    identical(@library, old @library) and @counts_nothing_as_edited(since: old self)
  }

  // Recording. It's changed by what starts it, ends it, adds to it or takes back from it, and by a
  // rename of its calls. `play` adds a call, which `cancel` may take back.
  claim @has_history_in_step()
  claim every pub method { @stays_faithful(since: old self) }
  claim every pub method except [
    start_recording,
    stop_recording,
    discard_recording,
    record,
    record_prompt,
    set_counter,
    add_to_counter,
    take_back,
    take_back_several,
    play,
    cancel,
    rename,
  ] {
    identical(@recording, old @recording) and identical(@given(), (old self).given())
  }

  // Nothing that happens during a run gets into it. These only end it, drop the run's call or
  // rename its calls.
  claim every pub method except [stop_recording, discard_recording, cancel, rename] {
    if (old self).is_playing() { identical(@recording, old @recording) }
  }

  // Counting. A counter is changed by the caller, or by a step that `next` takes.
  claim every pub method except [set_counter, add_to_counter, next] {
    identical(@counters, old @counters)
  }

  // Playing. Only the calls that drive a run move it, and only two of them start one.
  claim every pub method except [play, take_up, next, report, resume, cancel] {
    @has_left_run_alone(since: old self)
  }

  claim every pub method except [play, take_up] { @has_started_no_run(since: old self) }

  // Only `next` spends the budget, and only its markers open or close an undo group.
  claim every pub method except [play, take_up, next] {
    if @is_playing() { @steps_left() == (old self).steps_left() }
  }

  claim every pub method except [next] { @is_undo_group_open() == (old self).is_undo_group_open() }

  // A run that's paused stays where it is, until it's answered or canceled.
  claim every pub method except [resume, cancel] {
    if (old self).is_paused() { @is_paused() and @position() == (old self).position() }
  }

  // Only a command's report can show that a cancellation came too late.
  claim every pub method except [report] {
    if @is_playing() { @is_canceled_too_late() == (old self).is_canceled_too_late() }
  }

  // Taking up. Only a marker leaves a stop or uses it up, and only the caller forgets it.
  claim @has_missed_no_edit()
  claim every pub method except [next, forget_stop] { @has_kept_stop(since: old self) }
  claim every pub method except [next] { @last_run_left_stop == old @last_run_left_stop }

// `merge` is given two commands that were recorded one after the other. It returns one command that
// does the work of both, or none to keep them apart.
pub fn Macros.new(take merge: fn(Command, Command) -> Command? = never_merge) -> Macros<Command> {
  claim result.recording is none and not result.is_playing() and identical(result.merge, old merge)
  claim every name: Text { result.steps_of(name) is none and result.counter(name) == 0 }
  claim result.is_faithful()
  claim result.stop_position() is none and not result.last_run_left_stop

  Macros { library: Frozen.of(Map()), merge }
}

fn never_merge<Command: Owned>(_earlier: Command, _later: Command) -> Command? { none }
