// Records a person's commands as macros, and plays them back.

pub module

part macros/editing, macros/recording, macros/counting, macros/taking_up, macros/playing

// A panic in the middle of a run would take the person's unsaved work with it.
must not panic
must terminate

import ./calls { calls, has_chain_from, leads_to, own_steps_add_no_chain }
import ./counters { Counters }
import ./edits { have_gained }
import ./history { History, taken_back }
import ./outcome
import ./playback { Playback }
import ./problem
import ./renaming { callers_of, rename_macro, renamed }
import ./script
import ./steps { Library }
import ./stop { Stop }

pub type Ending = outcome.Ending
pub type Event<Command: Owned> = playback.Event<Command>
pub type Outcome = outcome.Outcome
pub type Place = outcome.Place
pub type Problem = problem.Problem
pub type Progress = script.Progress
pub type Repeat = steps.Repeat
pub type Script<Command: Owned> = script.Script<Command>
pub type Step<Command: Owned> = steps.Step<Command>
pub type Way = stop.Way

// One person's macros, with the one that they're recording and the one that's playing.
pub type Macros<Command: Owned + Copy> {
  // Runs and copies of this value share it. In JavaScript, an isolated task or a server's request,
  // each `edit_value` copies all of it, so a method should make just one.
  library: Frozen<Library<Command>>,
  counters: Counters = Counters.new(),
  merge: fn(Command, Command) -> Command?,
  pub readonly recording: Recording<Command>? = none,
  history: History<Command> = History.new(),
  run: Playback<Command>? = none,
  stop: Stop<Command>? = none,
  // Whether the latest closing marker left a stop. The outcome doesn't say, for a canceled run.
  pub readonly last_run_left_stop: Bool = false,
}
  claim @history.step_count() == (@recording?.steps.size else 0)

  // A recording holds just what it was given and wasn't taken back, in order.
  claim every pub method {
    if (old self).is_faithful() { @is_faithful() }
  }

  claim every pub method except [
    stop_recording,
    discard_recording,
    record,
    record_prompt,
    set_counter,
    add_to_counter,
    take_back,
    take_back_several,
    play,
    cancel,
    rename,
  ] { identical(@given(), (old self).given()) }

  // Until a run begins, its call is the last thing that a recording was given.
  claim if @recording is not none and @run is some(run) and not run.has_begun() {
    @history.given.last() is some(:call(_, _))
  }

  // A stop is inside the macros that its run began with.
  claim if @stop is some(stop) {
    not stop.position.is_empty()
      and every place in stop.position { stop.edits.original.has(place.macro_name) }
  }

  // No change to a macro goes unnoticed by the stop, or by a run that may leave one.
  claim if @stop is some(stop) { stop.edits.account_for(@library) }
  claim if @run is some(run) { run.edits.account_for(@library) }

  // Only an edit that's asked for by name can leave a macro with no steps, if it had some.
  claim every pub method except [define, replace_steps, remove, rename] {
    every name: Text {
      if (old self).steps_of(name) is some([_, ..]) { @steps_of(name) is some([_, ..]) }
    }
  }

  // And only such an edit can replace a macro's steps with steps that lead back to it.
  claim every pub method except [define, replace_steps, remove, rename] {
    every name: Text {
      if (old self).steps_of(name) is some(before)
          and not before.is_empty()
          and @steps_of(name) is some(after) {
        identical(after, before) or not has_chain_from(@library, after, name)
      }
    }
  }

  // Each part of the state is changed only by the calls that are about it.
  claim every pub method except [define, replace_steps, remove, rename, stop_recording] {
    identical(@library, old @library)
  }

  claim every pub method except [set_counter, add_to_counter, next] {
    identical(@counters, old @counters)
  }

  claim every pub method except [play, take_up, next, report, resume, cancel] {
    if old @run is some(before) {
      @run is some(run) and run.is_unmoved(before)
    } else {
      @run is none
    }
  }

  claim every pub method except [next, forget_stop] {
    @stop_position() == (old self).stop_position()
      and identical(@stop?.edits.original, (old self).stop?.edits.original)
  }

  claim every pub method except [next] { @last_run_left_stop == old @last_run_left_stop }
  claim every pub method except [
    define,
    replace_steps,
    remove,
    rename,
    stop_recording,
    next,
    forget_stop,
  ] { identical(@stop, old @stop) }

  claim every pub method except [define, replace_steps, remove, rename, stop_recording] {
    if old @run is some(before) and @run is some(run) { identical(run.edits, before.edits) }
  }

  claim every pub method except [report] {
    if @is_playing() { @is_canceled_too_late() == (old self).is_canceled_too_late() }
  }

  claim every pub method { identical(@merge, old @merge) }
  claim every pub method except [
    start_recording,
    stop_recording,
    discard_recording,
    record,
    record_prompt,
    set_counter,
    add_to_counter,
    take_back,
    take_back_several,
    play,
    cancel,
    rename,
  ] { identical(@recording, old @recording) }

  // A run keeps to the macros that it began with, and only `next` spends its budget.
  claim every pub method {
    if (old self).is_playing() and @is_playing() {
      identical(@script(), (old self).script())
        and @step_budget() == (old self).step_budget()
        and @is_taken_up() == (old self).is_taken_up()
    }
  }

  claim every pub method except [play, take_up, next] {
    if @is_playing() { @steps_left() == (old self).steps_left() }
  }

  // Nothing that happens during a run gets into a recording.
  claim every pub method except [stop_recording, discard_recording, cancel, rename] {
    if (old self).is_playing() { identical(@recording, old @recording) }
  }

  // A run that has ended stays ended.
  claim every pub method except [play, take_up] {
    if (old self).has_ended() { @has_ended() }
  }

  // A run that's paused stays where it is.
  claim every pub method except [resume, cancel] {
    if (old self).is_paused() { @is_paused() and @position() == (old self).position() }
  }

  // Only a marker opens or closes an undo group, and only a new run gets a new budget.
  claim every pub method except [next] { @is_undo_group_open() == (old self).is_undo_group_open() }
  claim every pub method except [play, take_up] { @commands_left() <= (old self).commands_left() }

// `merge` is given two commands that were recorded one after the other. It returns one command that
// does the work of both, or none to keep them apart.
pub fn Macros.new(take merge: fn(Command, Command) -> Command? = never_merge) -> Macros<Command> {
  claim result.recording is none and not result.is_playing() and identical(result.merge, old merge)
  claim every name: Text { result.steps_of(name) is none and result.counter(name) == 0 }
  claim result.is_faithful()
  claim result.stop_position() is none and not result.last_run_left_stop

  Macros { library: Frozen.of(Map()), merge }
}

fn never_merge<Command: Owned>(_earlier: Command, _later: Command) -> Command? { none }
