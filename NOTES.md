# Notes

## Open questions
None.

## What must always hold
1. A macro does what I did, in the order that I did it, as many times as I asked.
2. If I play a macro while I'm recording, the recording gets one call to it, and none of its steps.
3. Once I cancel, nothing more is done to my work.
4. A step that fails ends its repetition. Nothing goes on after it, unless I asked to repeat until failure.
5. No macro runs forever. It stops at the step budget, and tells me where.
6. One undo takes back a whole run, however it ended, and nothing that I did afterward.
7. At a prompt, nothing happens until I answer.
8. Playing a macro while I record never costs me a macro that I had.
9. A recording holds just what I did and didn't take back, in the order that I did it.
10. A recording's memory stays in proportion to what was recorded.
11. However often a run is canceled or runs out of steps, taking it up again does just what the unbroken run would have done. No step is done twice, and none is lost unless I skip it.
12. I'm never taken into the middle of a macro that has changed since its run began.
13. A rename leaves no macro calling the old name.
14. Apart from that name, a rename leaves every macro with just the steps that it had.
15. Saving a recording never replaces a macro's steps with nothing, or with steps that lead back to it.
16. When a run leaves a stop, its outcome names just that place.
17. Taking back several at once leaves just what taking them back one by one would.
18. Wherever it's called from, a rename's time is in proportion to the macros' total size.

## Other rules
- A failure ends the nearest repetition that was asked to go until failure, with everything inside it, and the macro that called it goes on. If there's none, it ends the whole run, so a failure in "repeat 5 times" also stops that macro's caller.
- After a cancellation there's no command, no prompt and no change to a counter, but an undo group that's open still gets its closing marker.
- A run plays the macros as they were when it began. An edit takes effect in the next run, which may be one that's taken up.
- One run plays at a time, and `play` and `take_up` are refused until its closing marker has been taken.
- A run that takes exactly its budget of steps finishes. A pass through an empty macro costs one step, and has the position of step 1.
- Repeating 0 times does nothing, and the run is an empty undo group. The macro still has to exist, even for a call.
- A call finds its macro by name when it's reached. If there's none, the run stops there, even inside a repetition until failure, where a misspelled name would otherwise look like success. Running out of steps stops the run in the same way.
- A macro that's played while recording is stored as a call at `play`. Once the run has opened its undo group, the call stays, however the run ends. A person who doesn't want it undoes it.
- Canceling a run before its first event removes its call, so that the next command can merge with the one before. A macro that was saved in between keeps the call.
- While a macro that has steps is being recorded again, `play` refuses it, and any macro that leads to it through calls, at any depth and whatever their repeats. "Already playing" and "no such macro" come first. It goes by the macros as they are at that `play`.
- Saving over a macro that has steps is refused in the same words if any call in the recording leads to it, going by the macros as they are at saving. The recording goes on. Editing can still make a macro call itself, and so can recording one that's new or empty.
- `take_back` can go back to the recording's start, and no further. It changes no counter, even one that a run which it takes back had changed.
- A recording can't start during a run. It can be saved or discarded during one.
- Saving a recording replaces any macro of that name. If the recording has no steps and that macro has some, stopping just discards the recording, which is neither a refusal nor an edit. A prompt or a change to a counter is a step.
- A command is only merged with the command just before it, and only while recording. Steps that are given to `define` or `replace_steps` are kept as they are.
- A run that's canceled before its first event has no events at all. One that's canceled after it has already ended keeps its outcome.
- A command that's under way at a cancellation still needs its report. The run then counts as canceled, whatever the report says.
- A prompt and its input count as one step. Input that fails is a failure of that step.
- Whatever the person does during a pause is inside the run's undo group. Nothing that they do is recorded from `play` until the closing marker is taken, even after a cancellation.
- A key that's pressed between `play` and the run's first event isn't recorded, even if the run is then canceled before it begins.
- Counters are shared by all macros, start at 0 and keep their values between runs. Nothing is rolled back when a run fails or is canceled.
- A step that would overflow a 64-bit counter leaves it as it was, and stops the run, even inside a repetition until failure.
- In words, a position of up to five places is shown in full, outermost first. A longer one shows its two outermost and two innermost places, and how many are between them.
- A run that ends in any way but "finished" leaves a stop at its closing marker, in place of any earlier one. That includes one that "repeated until a failure". A run that's played and leaves no stop keeps the earlier one.
- A run that's canceled during its last command, which then works, leaves an earlier stop alone.
- If a command was under way at a cancellation and then works, the position moves to the next step at its report, and the outcome and the stop are there. If it fails, they're at that command. If it works and was the run's last, the position and the outcome still name it, and the run leaves no stop. A prompt's answer counts as such a command once it's been issued. Before that it's dropped, and the prompt asks afresh.
- A run that's taken up keeps its passes' numbers and its callers, and has its own undo group and budget. What's skipped costs nothing, and neither do the calls that it's already inside.
- Taking up uses up the stop at the opening marker, so canceling before that leaves the stop as it was. Forgetting the stop doesn't affect a run that has been played or taken up.
- `take_up` is refused during a run, then while recording, then if there's no stop, and then if a macro in the stop's position has been defined, edited, removed or saved over since that run was played or last taken up. That's so even if its steps are the same, or a skip would leave it at once. An edit that was refused doesn't count.
- A repetition until failure ends after the last pass that a `Size` can number, as a counted one ends. It would take 2^56 passes and more than one run to get there.
- A rename changes every call to the macro, including its own and those that repeat 0 times, and no counter, label or command. Names are compared exactly. A call that already had the new name now finds the macro.
- `rename` is refused if there's no such macro, then if another has the new name, even an empty one, and then if the new name is being recorded, whether or not the recording leads to that macro. Renaming a macro to its own name always works, and isn't an edit.
- A rename changes the calls in a recording that's under way too, but not the name that it will be saved under. So renaming "tmp" while recording "tmp" again keeps both.
- A rename counts as an edit of the old name, the new name and each macro with a call that it changed. A run that has begun and a stop go on showing the names that they had, so a run that stopped inside the renamed macro, or inside one that calls it, can't be taken up.
