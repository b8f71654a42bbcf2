# Notes

## Open questions
- **What about a key that's pressed between `play` and the run's first event?** It counts as during the run, so it isn't recorded, and that stays so if the run is then canceled before it begins. Rule 9 would have it recorded, but "nothing is recorded during a run" was left as it was. A program that calls `next` straight after `play`, as the demo does, never meets this. The other way is to hold such keys back, and record them if the run never begins.

## What must always hold
1. A macro does what I did, in the order that I did it, as many times as I asked.
2. If I play a macro while I'm recording, the recording gets one call to it, and none of its steps.
3. Once I cancel, nothing more is done to my work.
4. A step that fails ends its repetition. Nothing goes on after it, unless I asked to repeat until failure.
5. No macro runs forever. It stops at the step budget, and tells me where.
6. One undo takes back a whole run, however it ended, and nothing that I did afterward.
7. At a prompt, nothing happens until I answer.
8. Playing a macro while I record never costs me a macro that I had.
9. A recording holds just what I did and didn't take back, in the order that I did it.
10. A recording's memory stays in proportion to what was recorded.

## Other rules
- A failure ends the nearest repetition that was asked to go until failure, with everything inside it, and the macro that called it goes on. If there's none, it ends the whole run, so a failure in "repeat 5 times" also stops that macro's caller.
- After a cancellation there's no command, no prompt and no change to a counter, but an undo group that's open still gets its closing marker.
- A run plays the macros as they were when it began. An edit takes effect in the next run.
- One run plays at a time, and `play` is refused until its closing marker has been taken.
- A run that takes exactly its budget of steps finishes. A pass through an empty macro costs one step, and has the position of step 1.
- Repeating 0 times does nothing, and the run is an empty undo group. The macro still has to exist, even for a call.
- A call finds its macro by name when it's reached. If there's none, the run stops there, even inside a repetition until failure, where a misspelled name would otherwise look like success. Running out of steps stops the run in the same way.
- A macro that's played while recording is stored as a call at `play`. Once the run has opened its undo group, the call stays, however the run ends. A person who doesn't want it undoes it.
- Canceling a run before its first event removes its call, so that the next command can merge with the one before. A macro that was saved in between keeps the call.
- While a macro that has steps is being recorded again, `play` refuses it, and any macro that leads to it through calls, at any depth and whatever their repeats. "Already playing" and "no such macro" come first. It goes by the macros as they are at that `play`, so editing can still make a macro call itself, and so can recording one that's new or empty.
- `take_back` can go back to the recording's start, and no further. It changes no counter, even one that a run which it takes back had changed.
- A recording can't start during a run. It can be saved or discarded during one.
- Saving a recording replaces any macro of that name, even if the recording is empty.
- A command is only merged with the command just before it, and only while recording. Steps that are given to `define` or `replace_steps` are kept as they are.
- A run that's canceled before its first event has no events at all. One that's canceled after it has already ended keeps its outcome.
- A command that's under way at a cancellation still needs its report. The run then counts as canceled, whatever the report says.
- A prompt and its input count as one step. Input that fails is a failure of that step.
- Whatever the person does during a pause is inside the run's undo group. Nothing that they do is recorded from `play` until the closing marker is taken, even after a cancellation.
- Counters are shared by all macros, start at 0 and keep their values between runs. Nothing is rolled back when a run fails or is canceled.
- A step that would overflow a 64-bit counter leaves it as it was, and stops the run, even inside a repetition until failure.
- In words, a position of up to five places is shown in full, outermost first. A longer one shows its two outermost and two innermost places, and how many are between them.
