# macros
A Stet package that records a person's commands as macros, which can be edited, repeated, nested and paused for input. The commands are your own type, and the package never runs one. It hands you the next command, and you say whether it worked. It does no input or output.

Add it with `stet add PATH/TO/THIS/FOLDER local/macros`.

```stet
import local/macros { Macros }

type Command = write(Text) | next_row

// Letters that are typed one after another become one step.
fn merge(earlier: Command, later: Command) -> Command? {
  if earlier is :write(first) and later is :write(second) { :write(first + second) } else { none }
}

data Sheet { rows: List<Text>, row: Size = 0 }

fn Sheet.apply(edit self, command: Command) -> Bool {
  if @row >= @rows.size { return false }
  match command {
    :write(text) => @rows[@row].add(text)
    :next_row => @row += 1
  }

  true
}

fn main() {
  var sheet = Sheet { rows: ["a", "b", "c"] }, undo_stack = List<Sheet>()
  var macros = Macros<Command>.new(merge)

  macros.start_recording("tick")
  for command in [Command.write(" o"), :write("k"), :next_row] {
    if sheet.apply(command) { macros.record(command) }
  }

  macros.stop_recording()

  macros.play("tick", :until_failure)
  while macros.next() is some(event) {
    match event {
      :begin_undo_group => undo_stack.push(sheet)
      :command(command) => macros.report(succeeded: sheet.apply(command))
      :prompt(_) => macros.resume(:write("the person's answer"))
      :end_undo_group(outcome) => Console.print("{outcome}")
    }
  }

  Console.print(sheet.rows.join(", "))
}
```
This prints:
```
repeated until a failure at "tick" step 1 (pass 3)
a ok, b ok, c ok
```
demo/main.stet is a small editor that also uses counters, prompts, cancellation and undo, and takes up a run that failed.

## Recording and editing
| Call | What it does |
|-|-|
| `Macros<Command>.new(merge)` | `merge` turns two neighboring commands into one, or returns none. That one then works or fails as a whole. Leave it out to merge nothing. |
| `start_recording(name)`, `stop_recording()`, `discard_recording()` | Stopping saves the macro. Until then, `recording` has its name and steps. |
| `record(command)` | Notes a command that has just worked. It's ignored outside a recording and during a run, so you can pass every command. |
| `take_back()` | Removes the latest command or call from the recording, as if it had never been given, and returns whether there was one. Of a merged step, only the last command goes. Prompts and changes to counters stay. It's ignored when `record` is. |
| `take_back_several(count)` | Does what `count` calls of `take_back` would, and returns how many commands and calls went, which may be fewer. |
| `record_prompt(label)` | Marks a place to pause for input. Don't record what's typed for it this time. |
| `set_counter(name, value)`, `add_to_counter(name, amount)` | Changes a counter now, and records that as a step. |
| `counter(name)` | Reads a counter. Have one of your commands call it, to type a running number. |
| `names()`, `steps_of(name)` | Reads the macros. |
| `define(name, steps)`, `replace_steps(name, from, to, steps)`, `remove(name)` | Edits them. |
| `rename(name, new_name)` | Gives a macro a new name, and has every call to it use that name. |

A `Step` is `:command(command)`, `:call(name, repeat)`, `:prompt(label)`, `:set_counter(name, value)` or `:add_to_counter(name, amount)`. Steps are plain data, which you can show in an editor or save in your own format.

`play` and the calls that change a counter record themselves. So if a key of yours makes one of those calls, don't also pass that key to `record`.

**Saving over a macro that has steps** has two safeguards. If the recording has no steps, `stop_recording` just discards it. If any call in it leads to that macro, at any depth and whatever the repeats, it's refused with `:would_call_recording(name)`. That can follow an edit or a rename since the call was played. The recording then goes on, so the person can mend or discard it.

**Call `take_back` once each time that the person undoes** a command that you passed to `record`, or a whole run. **If one undo takes back several,** such as a paste that arrived as keys, call `take_back_several` once with their number. A loop of `take_back` can take minutes there. Don't call either if there was nothing to undo, or for something that isn't recorded as a command, such as what was typed for `record_prompt`, since it would remove the command before that.

**A rename** changes the calls in every macro, including the macro's own, and in a recording that's under way. It changes no counter, label or command, nor the name that the recording will be saved under. It's refused with the first of these that applies: `:no_such_macro(name)`, `:name_taken(new_name)` if another macro has that name, and `:name_being_recorded(new_name)`, since saving would replace the macro. Renaming a macro to its own name works, and changes nothing. Wherever it's called from, its time is in proportion to the macros' total size: 5 to 25 ms for 100,000 short ones natively, and about 5 ms for 10,000 in JavaScript. As with any edit, a run that has been played goes on with the macros as they were.

**With thousands of macros, edits can be slow.** In JavaScript, Go, an isolated task or a server's request, each `define`, `replace_steps`, `remove` or save copies all the macros. That's about 10 ms among 100,000 short ones natively, and 1 ms among 10,000 in JavaScript, where defining those 10,000 takes 4 to 12 s. In an ordinary native program or Wasm, only the first edit during a run, or after the `Macros` has been copied, does that. In return, neither starting a run nor copying a `Macros` ever copies the macros.

A recording keeps each command once as it was given, beside its merged steps. `take_back` merges the rest of that step again, so it takes about as long as recording that step and those after it did. `take_back_several` does that just once, from the earliest step that it changes.

## Playing
| Call | What it does |
|-|-|
| `play(name, repeat, step_budget)` | Starts a run. `repeat` is `:times(n)` or `:until_failure`, and is once by default. While recording, it stores one call. It's refused with `:would_call_recording(name)` if that would lead to the macro that's being recorded, and that one has steps to lose. |
| `next()` | Returns the next event, or none if the run is paused or over. `is_paused()` and `is_playing()` tell which. |
| `report(succeeded)` | Each `:command` needs one report, now or later. Until then, `next` fails. |
| `resume(input)` | Goes on from a `:prompt`. The input is optional, and comes back as the next `:command`. |
| `cancel()` | Stops the run. Keep calling `next`, to get the marker that closes the undo group. |
| `position()` | Returns the macro, step and pass at each level of calls, outermost first, counting from 0. `position_text` words it, counting from 1. |

A run's first event is `:begin_undo_group`, and its last is `:end_undo_group(outcome)`. The outcome has the position where the run stopped, and one of these endings: `:finished`, `:repeated_until_failure`, `:failed`, `:canceled`, `:out_of_steps(budget)`, `:missing_macro(name)` or `:counter_overflow(name)`. The first two mean that all went well.

**Undo** is yours to do. Make all that happens between the two markers one entry, and don't undo from `play` or `take_up` until the second has come. Give each edit outside them an entry of its own, or undoing a run would lose what the person did afterward. The example above leaves that out, and the demo shows it.

**While recording,** a run that has opened its undo group stays in the recording as one call, however it ends. The replay plays that call in full, even if the run failed or was canceled partway, so a person who doesn't want it should undo it. A run that's canceled before its first event leaves nothing, and needs no `take_back`. Nothing else is recorded from `play` on, so take the opening marker before you accept another key.

**A failure** ends the innermost `:until_failure` repetition around it, and the macro that called that one goes on. If there's none, it stops the run.

**The step budget** is 100,000 unless you pass another. Every step that's taken counts, at any depth and in every pass, including a call. Calls are never held on the native stack, so a macro may call itself as deeply as the budget allows.

## Taking up a run
A run that ends in any way but `:finished` leaves a *stop* at its closing marker, in place of any earlier one. The stop is always at the outcome's position. If a command was under way at a cancellation and then worked, that's the next step, and so is `position()` from the report on. If there's no next step, the outcome names that command, and the run leaves no stop. A played run that leaves none keeps the earlier one, so a person can mend their work with another macro.

| Call | What it does |
|-|-|
| `stop_position()` | Returns the stop's position, or none if there's no stop. |
| `take_up(way, step_budget)` | Starts a run from the stop, whose events come from `next` as usual. It has its own undo group and budget, and uses up the stop at its opening marker. |
| `forget_stop()` | Forgets the stop. |
| `last_run_left_stop` | Whether the latest closing marker left a stop. |

| `way` | Where the run begins |
|-|-|
| `:again`, the default | At the stop's step. A prompt asks afresh. |
| `:skip_step` | As if that step had worked. Skipping a call skips all that it plays. |
| `:skip_pass` | After the current pass of the innermost place whose repeat isn't once, or of the outermost if all are. |

Passes keep their numbers, and the callers go on afterward. The run uses the counters and macros as they are at `take_up`, so a macro that was missing can be supplied first.

`take_up` is refused with the first of these that applies: `:already_playing`, `:already_recording`, `:no_stop`, and `:edited_since_run(name)`. The last names the outermost macro in the stop's position that has been defined, edited, removed or saved over since that run was played or last taken up, even if its steps are the same. A rename counts as an edit of both names, and of each macro with a call that it changed.

**Call `forget_stop` when the person undoes the run that left the stop,** or taking it up would go on from work that's no longer there. Keep the stop when they undo anything else. To tell which, save `last_run_left_stop` in the run's undo entry at its closing marker, as the demo does.

A call that's refused fails with a `Problem`, and changes nothing. NOTES.md has the finer rules.

## What's proved
**Recording and editing**
- While you record, each command, prompt and change to a counter is added at the end, just as it was given. A command replaces the one before it exactly when `merge` joins the two, and then with `merge`'s answer.
- Playing a macro while recording adds one call to the recording, and nothing is added while the run lasts. Canceling removes that call if the run has had no event, and otherwise leaves it.
- `take_back` removes just the latest command or call that was given, and returns true. If there's none, or a run is playing, it returns false and changes nothing.
- A recording always holds just what it was given, merged in order, less what taking back or canceling has removed. Its calls follow any renames.
- While you record over a macro that has steps, `play` refuses that macro and exactly those that call it, at any depth. `stop_recording` is refused exactly when a call in the recording leads to it, as the macros are then.
- `define`, `replace_steps`, `remove` and `stop_recording` store or remove exactly the steps that they should, and leave every other macro alone.
- Saving a recording never replaces a macro's steps with nothing, or with steps that lead back to it. Stopping an empty recording of a macro that has steps only ends the recording, and isn't an edit.
- A rename leaves no macro with the old name, and none calling it. Apart from that name, every macro keeps just the steps that it had, and so does a recording.
- `rename` is refused exactly for the three reasons above, in that order. Renaming a macro to its own name changes nothing.
- Nothing else changes a macro. A run plays the macros as they were at `play` or `take_up`, whatever is edited during it.
- `names` lists each macro once, in sorted order.
- A counter changes only by `set_counter`, `add_to_counter` or a step of a run. Each changes just the counter that it names, to the exact value, and the two methods work during a run too.
- A method that's refused changes nothing. It's refused only for a reason that `Problem` lists, and fails with that reason and the name or range at fault.

**Playing**
- A run takes its macro's steps in order, follows each call, and makes as many passes as were asked for. It issues each command and each prompt's label just as they were stored, and `position()` is that step's.
- A failure leaves the innermost `:until_failure` repetition around it, and the macro that called that one goes on as if the call had finished. If there's no such repetition, or it's the run's own, the run stops at that step.
- Otherwise a run stops early only when it's canceled, has taken its whole budget of steps, calls a missing macro or would overflow a counter. Its outcome says which, and at what step. It never takes more steps than its budget.
- After a cancellation, no command or prompt is issued and the run changes no counter.
- At a prompt, nothing is issued and the position stays put until `resume` or `cancel`. An answer is the next command, unless you cancel first.
- Undo markers come in pairs, with every command and prompt between them, and a run isn't over until its group is closed.
- No method panics or runs forever, as long as your `merge` doesn't.

**Taking up**
- A closing marker leaves a stop just when and where it's described above, and `last_run_left_stop` says whether it did. If it did, the outcome names just that place.
- A stop stays where it is until another replaces it, you call `forget_stop`, or a run that takes it up gives its opening marker.
- A run that's taken up begins where its `way` says, with all of its budget. Passes keep their numbers, and the callers go on afterward. The list under Playing holds for it too.
- `take_up` is refused exactly for the four reasons above, in that order. If it's accepted, each macro in the stop's position has the same steps as when the run that stopped began.

**Whole runs**

The rules on playing and taking up are proved against script.stet, which writes a run out in full. (`Script` and `Progress` are public only so that claims can name them.) In case that file is wrong, proved.stet proves three more rules without it. These cover only the commands that are issued, in runs where every command works and no prompt is answered:
- Record any commands with no merging, and play them n times with enough budget. The run finishes, and issues exactly those commands n times over.
- Play any macro n times. If the run finishes, it has issued exactly that macro's commands, with its calls and repeats written out, in order. If it stops early, it has issued the start of that list.
- However often that run is canceled or runs out of steps, taking it up `:again` issues no command twice and skips none. Once there's neither a run nor a stop, all have been issued. That's so if no macro is edited, and the run isn't canceled before its first opening marker.

proved.stet also proves that:
- `record` and then `take_back`, or `play` and then `cancel`, leave a recording as it was.
- `take_back_several` leaves just the recording that as many calls of `take_back` would, and returns how many of those would have removed something.
- After a rename, every macro stands for the same commands as before, with its calls written out, unless some call already had the new name.

### Where the proofs stop
- They're checked with Int, Text or the demo's edits as the command type, and with the default `merge` or one that joins letters or edits, so not with yours. The package never looks inside a command.
- They assume that memory and time don't run out, and only the step budget limits what a run uses. One `next` can spend the whole budget on calls and counter steps, with no chance to cancel. On a budget of 10 million, a macro that calls itself takes 1.4 GB.
- Whether your `merge` keeps the meaning of two commands, and whether your undo takes back a group and calls `take_back` and `forget_stop` when it should, is up to you. The demo's are only tested.
- A recording's memory and the time that `take_up` takes were only measured. The time of `rename` and of taking back is only tested, natively and as JavaScript, by test/speed.sh.
- The wording of positions, outcomes and problems is only tested, including how a long position is shortened. So are the defaults of `repeat`, `way` and `step_budget`.
- A repetition until failure ends after about 2^56 passes even if nothing fails, since a position can't number more. No single run's budget gets there.

The tests also compare playback with a plain recursive interpreter, on generated macros with failures, cancellations, answers, and changes to counters and macros during the run, and with stops that are taken up in each way. They compare a recording with a plain list in the same way.
