# macros
This Stet package lets a person do some editing once, and then have it done again. It records their commands as macros, which can be edited, repeated, nested and paused for input. The commands are your program's own type, and the package never runs one. It hands you the next command, and you say whether it worked. It does no input or output.

## Record and replay a macro
To record a macro, call `start_recording(name)`, pass each command that works to `record`, and save it with `stop_recording()`. `record` is ignored outside a recording and during a run, so you can pass it every command.

To replay it, call `play(name)`, and then take events from `next()` until it returns none. Carry out each `:command`, and `report` whether it worked before you ask for the next.

```stet
import local/macros { Macros }

type Command = write(Text) | next_row

// Letters that are typed one after another become one step.
fn merge(earlier: Command, later: Command) -> Command? {
  if earlier is :write(first) and later is :write(second) { :write(first + second) } else { none }
}

data Sheet { rows: List<Text>, row: Size = 0 }

fn Sheet.apply(edit self, command: Command) -> Bool {
  if @row >= @rows.size { return false }
  match command {
    :write(text) => @rows[@row].add(text)
    :next_row => @row += 1
  }

  true
}

fn main() {
  var sheet = Sheet { rows: ["a", "b", "c"] }, undo_stack = List<Sheet>()
  var macros = Macros<Command>.new(merge)

  // The person ticks the first row by hand.
  macros.start_recording("tick")
  for command in [Command.write(" o"), :write("k"), :next_row] {
    if sheet.apply(command) { macros.record(command) }
  }

  macros.stop_recording()

  // The macro ticks the rest, and fails when there are no more rows.
  macros.play("tick", :until_failure)
  while macros.next() is some(event) {
    match event {
      :begin_undo_group => undo_stack.push(sheet)
      :command(command) => macros.report(succeeded: sheet.apply(command))
      :prompt(_) => macros.resume(:write("the person's answer"))
      :end_undo_group(outcome) => Console.print("{outcome}")
    }
  }

  Console.print(sheet.rows.join(", "))
}
```
To run that, make a project and add this package to it:
```sh
stet new ticks tool empty
cd ticks
stet add PATH/TO/THIS/FOLDER local/macros
```
Then put the example in src/main.stet, and run `stet run`. It prints:
```text
repeated until a failure at "tick" step 1 (pass 3)
a ok, b ok, c ok
```
The demo is a small editor that also uses counters, prompts, cancellation and undo, and takes up a run that failed. To see it, run `stet run demo/main.stet` in this folder.

## Playing
`play(name, repeat, step_budget)` starts a *run*, and only one can play at a time. `repeat` is `:times(n)` or `:until_failure`, and is once by default. A run plays the macros as they were when it began, whatever is edited during it.

| Event | What you do |
|-|-|
| `:begin_undo_group` | This opening marker comes first. Start one undo entry for the whole run. |
| `:command(command)` | Carry it out, and call `report(succeeded)`, now or later. Until then, `next` fails. |
| `:prompt(label)` | Ask the person, and call `resume(input)`. The input is optional, and comes back as the next `:command`. Until then, `next` returns none and `is_paused()` is true. |
| `:end_undo_group(outcome)` | This closing marker comes last, and says how and where the run ended. `is_playing()` is now false. |

The outcome's ending is `:finished` or `:repeated_until_failure` if all went well. Otherwise it's `:failed`, `:canceled`, `:out_of_steps(budget)`, `:missing_macro(name)` or `:counter_overflow(name)`.

- **A failure** ends the innermost `:until_failure` repetition around it, and the macro that called that one goes on. If there's none, it ends the run.
- **The step budget** ends a run that would go on forever, and is 100,000 unless you pass another. Every step counts, including a call, at any depth and in every pass.
- **`cancel()`** ends the run. Report any command that's under way, and keep calling `next` to get the closing marker. A run that's canceled before its first event has no events at all.
- **`position()`** gives the macro, step and pass at each level of calls, outermost first, counting from 0. `position_text` words it, counting from 1.

Any call that's refused fails with a `Problem`, and changes nothing.

## Recording and editing
The optional `merge` that you give `Macros.new` turns two neighboring commands into one, or returns none. The merged command works or fails as a whole.

| Call | What it does |
|-|-|
| `recording`, `discard_recording()` | The first has the name and steps so far, and the second drops them. |
| `record_prompt(label)` | It marks a place to pause for input. Don't record what's typed for it this time. |
| `set_counter(name, value)`, `add_to_counter(name, amount)` | These change a counter now, and record that as a step. |
| `counter(name)` | It reads a counter, so that one of your commands can type a running number. |
| `names()`, `steps_of(name)` | These read the macros. |
| `define(name, steps)`, `replace_steps(name, from, to, steps)`, `remove(name)` | These edit them. |
| `rename(name, new_name)` | It renames a macro and every call to it, even in a recording that's under way. |

A `Step` is `:command(command)`, `:call(name, repeat)`, `:prompt(label)`, `:set_counter(name, value)` or `:add_to_counter(name, amount)`. Steps are plain data, which you can show or save in your own format.

Playing a macro while recording stores one call to it, which stays unless the run is canceled before its first event. The replay plays that call in full, even if this run ended early. `play` and the changes to counters record themselves, so don't also pass their keys to `record`.

Saving replaces any macro of that name. If that macro has steps to lose, it has two safeguards. An empty recording is just discarded. And both `play` and `stop_recording` refuse a call that leads back to it, with `:would_call_recording(name)`, and the recording goes on.

## Taking up a run
A run whose ending isn't `:finished` leaves a *stop* at its outcome's position, in place of any earlier one, unless it was canceled during its last command and that worked. Other runs that you play keep the earlier stop, so a person can mend their work with another macro.

`stop_position()` returns the stop, and `take_up(way, step_budget)` starts a new run from there, with its own undo group and budget.

| `way` | Where the run begins |
|-|-|
| `:again`, the default | It begins at the stop's step, and a prompt asks afresh. |
| `:skip_step` | It goes on as if that step had worked. Skipping a call skips all that it plays. |
| `:skip_pass` | It drops the current pass of the innermost macro whose repeat isn't once, or of the outermost if all are. |

The run uses the counters and macros as they are now, so a missing macro can be supplied first. But `take_up` is refused if a macro that the stop is inside has been edited since its run began, and also during a run or a recording.

## Undo
Undo is yours to do, and the demo shows how.
- Make all that happens between a run's two markers one entry, and give each edit outside them its own. Don't undo while `is_playing()` is true.
- Call `take_back()` when the person undoes a whole run, or a command that you passed to `record`. It removes the latest command or call from the recording, and returns whether there was one. Prompts and changes to counters stay. Don't call it for any other undo, or it will remove an earlier command.
- If one undo takes back many, such as a paste, call `take_back_several(count)` once, which returns how many went. A loop of `take_back` can take minutes.
- Call `forget_stop()` when they undo the run that left the stop. To know which run that is, save `last_run_left_stop` in its undo entry at the closing marker.

## What to watch for
- **A rename can lose the stop for good.** If the stop is inside the renamed macro, or inside one that calls it, `take_up` is refused, even after you rename it back.
- **Renaming a macro while it's being recorded again takes its callers with it.** They keep doing the old steps, the new ones are saved under the old name, and renaming it back before saving is refused.
- **A macro that repeats until failure replaces the stop,** even when it ends well. To mend something and then take a run up, use one that finishes.
- **Undoing a run that was taken up doesn't bring its stop back,** so the person can't try another `way`.
- **An undone run keeps its changes to counters,** so a replay can type another number than the person saw.
- **A key between `play` and the opening marker isn't recorded,** so undoing it would take an earlier command out of the recording. Take the marker before you accept a key. The demo's `perform` doesn't check that.
- **A called repetition until failure hides where it failed.** The run can say `finished` and leave no stop, though a line is half done.
- **A repetition until failure isn't ended by one inside it.** The inner one takes the failure, so the outer one may go on until the budget is spent.
- **The step budget is the only limit on time and memory.** The default is safe. On 10 million, a macro that calls itself takes 700 MB. On 100 million, one that only counts spends seconds in one `next`, which can't be canceled.

NOTES.md has the finer rules.

## What's proved
`stet prove` checks these rules for every input.

**Recording and editing**
- A recording holds just what it was given, merged in order, less what taking back or canceling has removed. Playing a macro adds one call to it, and nothing is added while the run lasts.
- Taking back several at once leaves just what taking them back one by one would.
- Editing and saving store or remove exactly the steps that they should, and nothing else changes a macro. Saving never replaces a macro's steps with nothing, or with steps that lead back to it.
- A rename leaves no macro calling the old name, and changes nothing else in any macro's steps.
- A counter changes only when you or a step of a run changes it, and then to the exact value.
- A call is refused only for a reason that `Problem` lists, and then changes nothing.

**Playing and taking up**
- A run issues its macro's commands and prompts in order and as they were stored, follows each call, and makes as many passes as were asked for.
- A failure ends just the repetition that's described above, or else the run.
- A run ends early only for the reasons above, and its outcome says which and where. It never takes more steps than its budget.
- No command or prompt is issued after a cancellation, or at a prompt until it's answered.
- Undo markers come in pairs, with every command and prompt between them.
- A run leaves a stop just as described above, and is taken up where its `way` says. It's never taken into the middle of a macro that has changed.
- No method panics or runs forever, as long as your `merge` doesn't.

The order of a run's steps is proved against script.stet, which writes a run out in full. In case that file is wrong, proved.stet proves three laws without it, for runs in which every command works, no prompt is answered and no macro is edited. Commands that were recorded with no merging are replayed exactly, if the budget is enough. Any run issues its macro's commands in order, with calls and repeats written out. And once a run has begun, canceling it or running out of steps and then taking it up `:again` repeats no command and loses none.

The proofs use Int, Text or the demo's edits as the command type, and the default `merge` or one that joins letters or edits. They aren't run on yours, but the package never looks inside a command. They assume that memory and time don't run out.

### Why `stet add` mentions a panic and two loops
`stet add` reports 1 call of `panic` and 2 loops that may not terminate, because it counts them without running the proofs. The `panic` is in renaming.stet, for a macro that `rename` has already found. The loops are the search for calls in calls.stet, and the one in playback.stet that takes steps from the budget. macros.stet says `must not panic` and `must terminate`, so `stet prove` in this folder passes only if that `panic` can't be reached and both loops end.

## What's only tested
`stet test --scripts` runs the tests, which also compare playback with a plain interpreter on generated macros. These things are tested and not proved:
- The wording of positions, outcomes and problems is only tested, and so are the defaults of `repeat`, `way` and `step_budget`.
- The demo's `merge` and undo are only tested, and yours are up to you.
- The speed of renaming and of taking back is only tested, natively and as JavaScript. A recording's memory and the other speeds were only measured.

## Speed
Starting a run or copying a `Macros` never copies the macros. In return, each edit or save copies all of them in JavaScript, Go, an isolated task or a server's request, which only matters if there are thousands. That takes about 10 ms among 100,000 short macros natively, and 1 ms among 10,000 in JavaScript, where defining them all takes 4 to 12 s. In an ordinary native program or Wasm, only the first edit during a run or after a copy does that. A rename among 100,000 takes 5 to 25 ms natively.
