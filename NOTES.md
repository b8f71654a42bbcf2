# Notes

## What must always hold
1. A recording holds just what I did and didn't take back, in the order that I did it. Its macro does just that, as many times as I ask.
2. Taking back several at once leaves just what taking them back one by one would.
3. If I play a macro while I'm recording, the recording gets one call to it, and none of its steps.
4. Recording never costs me a macro that I had, whatever I play meanwhile: saving never replaces a macro's steps with nothing, or with steps that lead back to it.
5. Once I cancel, nothing more is done to my work.
6. A step that fails ends its repetition. Nothing goes on after it, unless I asked to repeat until failure.
7. No macro runs forever. It stops at the step budget, and tells me where.
8. One undo takes back a whole run, however it ended, and nothing that I did afterward.
9. At a prompt, nothing happens until I answer.
10. When a run leaves a stop, its outcome names just that place.
11. However often a run is canceled or runs out of steps, taking it up again does just what the unbroken run would have done. No step is done twice, and none is lost unless I skip it.
12. I'm never taken into the middle of a macro that has changed since its run began.
13. A rename leaves no macro calling the old name, and apart from that name, every macro keeps just the steps that it had.
14. A recording's memory stays in proportion to what was recorded.
15. Wherever it's called from, a rename's time is in proportion to the macros' total size.

## Other rules
These are the ones that neither SPEC.md nor README.md gives.

### Recording
- A recording can't start during a run, but can be saved or discarded during one.
- A command is only merged with the command just before it, and only while recording. Steps that are given to `define` or `replace_steps` are kept as they are.
- Taking back leaves the recording as if the command had never been given, so only the last command of a merged step goes, and the next can merge again. It's ignored outside a recording and during a run.
- Canceling a run before its first event takes its call back in the same way. A macro that was saved in between keeps the call.
- A call leads back to the macro that's being recorded if it reaches it at any depth, whatever the repeats, going by the macros as they are at that `play` or save. `play` refuses "already playing" and "no such macro" first. A macro that's new or empty may be recorded to call itself.
- A recording with just a prompt or a change to a counter isn't empty. Discarding an empty one isn't an edit.

### Playing
- A run that takes exactly its budget of steps finishes. A prompt and its input count as one step. A pass through an empty macro costs one too, and has the position of step 1.
- Calls may nest as deeply as the budget allows.
- Repeating 0 times does nothing, and such a run is an empty undo group. The macro still has to exist, even for a call.
- A call finds its macro by name when it's reached. A missing macro ends the whole run even inside a repetition until failure, where a misspelled name would otherwise look like success. So does running out of steps, or a counter's overflow.
- A repetition until failure also ends after 2^56 passes or so, the last that a position can number. No single run's budget gets there.
- Input that fails is a failure of its prompt. Whatever else the person does during a pause is inside the run's undo group, and isn't recorded.
- Counters have 64 bits, are shared by all macros, start at 0 and keep their values between runs, however those end. A change that would overflow one leaves it as it was.
- After a cancellation, a run changes no counter. One that's canceled after it has already ended keeps its outcome.
- If a command is under way at a cancellation, the run counts as canceled whatever the report says. If it worked, the position moves to the next step at the report, and the outcome and the stop are there. If it failed, or no step follows it, the position and the outcome still name it. A prompt's answer is such a command once it's been issued. Before that, it's dropped.
- In words, a position of up to five places is shown in full. A longer one shows its two outermost and two innermost places, and how many are between them.

### Taking up
- A stop is left at a closing marker, and used up at the opening marker of the run that takes it up, so canceling before that keeps it. Forgetting it doesn't affect a run that has been played or taken up.
- A run that's taken up keeps its passes' numbers, and its callers go on afterward. What's skipped costs nothing, and neither do the calls that it's already inside.
- `take_up` is refused with the first of these that applies: `:already_playing`, `:already_recording`, `:no_stop` and `:edited_since_run(name)`. The last names the outermost macro in the stop's position that has been defined, edited, removed or saved over since that run was played or last taken up. That's so even if its steps are the same, or a skip would leave it at once.

### Renaming
- A rename changes every call to the macro, including its own and those that repeat 0 times, and no counter, label or command. Names are compared exactly. A call that already had the new name now finds the macro.
- `rename` is refused with the first of these that applies: `:no_such_macro(name)`, `:name_taken(new_name)` if another macro has that name, even an empty one, and `:name_being_recorded(new_name)`. Renaming a macro to its own name works, and isn't an edit.
- A rename counts as an edit of the old name, the new name and each macro with a call that it changed. A run and a stop go on showing the names that they had.
