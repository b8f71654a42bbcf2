# Reviews

## 2027-01-09, after renaming was added
**I found no bug.**

What I tried, from a separate project that adds the package:
- 30 million random operations against a model of my own: edits, renames, recording, `take_back`, runs, failures, answers, cancellations and take-ups, in any order. It used empty and odd names, counters at their limits, budgets from 0 and a `merge` whose grouping matters. The macros, recording, counters, events, position and stop always agreed.
- Size. A rename among 100,000 macros takes 11 ms, or 43 ms during a run, and one of a million calls in a single macro takes 58 ms.
- README.md's example, which prints what it says.
- Seven slips in a scratch copy, in renaming and in the methods that the claims read through. `stet prove` passed none of them.

### For the owner to decide
Each of these is as README.md or NOTES.md says, but could hurt a user.
1. **Renaming loses a stop for good.** "tmp" is u, v. Play it 3 times with a budget of 3, and rename it "tick". `take_up` is refused with `"tmp" has been edited since that run began`, and still is after renaming it back. The rest of the run has to be done by hand. (The third open question in NOTES.md.)
2. **Renaming a macro while it's being recorded again takes its callers away from the new steps.** "a" calls "tmp", which is u, v. Start recording "tmp", record w, rename "tmp" to "tick", and save. "a" still does u, v. Renaming it back before saving is refused. (The first two open questions.)
3. **A rename can get past the check that protects a macro that's being recorded again** (rule 8). "m" is u, v, "tmp" calls "m", and "a" calls the missing "later". Start recording "m", play "a", rename "tmp" to "later", and save. u and v are gone, and "m" calls itself until its budget is spent. Nothing is refused.
4. **Taking back a long merged step can take minutes.** With a `merge` that joins letters, as README.md's does, record 40,000 letters and call `take_back` for each, as README.md asks if one undo takes back a paste that arrived as keys. That takes 4 minutes. 20,000 take 25 s and 5,000 take 0.5 s, though recording 20,000 takes 4 ms. Taking back 40,000 commands with a counter change after each takes 32 s.
5. **Mending with a macro that repeats until failure loses the stop.** Stop "m" as in 1, and play "fix" until failure, which ends well. Its stop replaces the one in "m", so `take_up` issues the command of "fix" that failed.
6. **An undone run keeps its changes to counters, so a replay can type another number.** While recording, set n to 0, play a macro that adds 1 to n, undo it, and type n. The person sees 1, and the replay types 0.
7. **A large budget is the only limit on time and memory.** With a budget of 10 million, a macro that only calls itself takes 1.4 GB. With 100 million, one that only adds to a counter spends 5 s in one `next`, which can't be canceled. The default budget is safe.

## 2027-01-09, a second review, of the package as other programs use it
**I found one bug, in speed.** I found no wrong answer.

### Bug: a rename can take minutes in JavaScript or an isolated task, and edits are slow in a server's request too
**Input.** Define "tmp" as u, and n macros that are each v and one call. k of them call "tmp", and the rest call "other". Rename "tmp" to "tick". No run, stop or recording is involved.

**Right answer.** Well under a second. TICKET.md asks for that among 100,000 short macros, and README.md says "about 10 ms". Neither limits where the package is called from.

**What it did.**
| Called from | n | k | Defining them | The rename |
|-|-|-|-|-|
| A native `main`, for comparison | 100,000 | 100,000 | 14 ms | 22 ms |
| `tasks.isolated` in a native build, on a copy of `main`'s macros | 100,000 | 1,000 | | 8 s |
| The same | 100,000 | 20,000 | | 3 minutes |
| The same | 100,000 | 100,000 | | Stopped by me after 400 s |
| JavaScript (`stet run --js`) | 5,000 | 5,000 | 1.6 s | 3.3 s |
| The same | 20,000 | 20,000 | 33 s | 87 s |
| A server's request | 1,000 | 1,000 | 28 ms | 55 ms |
| The same | 5,000 | 5,000 | Status 500: the request is over its 250 ms of CPU | |

The shortest way to see it is `stet test --js`, where two of the project's own tests don't finish in 30 s: "a macro that 100,000 others call is renamed during a run" and "calls are followed to any depth, and each macro only once". In JavaScript, defining 5,000 macros and then removing each takes 2.3 s, where a native `main` does 100,000 in 44 ms. Wasm is fast, and so are recording and playing in JavaScript. Someone with a few hundred macros wouldn't notice.

### What else I tried
- `stet release` of the package, of README.md's example, and of a caller whose commands hold floats, maps, shared values and other commands, with a `merge` that has a bound argument. Steps come back unchanged from JSON, and a copy of a `Macros` is independent of the original.
- The tests as Wasm, which all pass, and as JavaScript, where only those two don't.
- The demo's editor, on random macros with prompts, counters, failures and nested repetitions. 29,759 runs that were canceled or ran out of steps at random, and were taken up, left the same text and counter as unbroken runs. 60,000 recordings with undos and played macros replayed to the text that was typed. In those I undid each run that stopped early, and set the counter after each undo, to keep clear of case 6 above.
- Native time and memory: a million steps, take-ups, counters or plays while recording, a chain of 100,000 calls, and 2 million rounds of record, play, rename and remove, which leak nothing. Each took under a second. Merging a million letters into one step takes 10 s, and replacing each of a macro's 20,000 steps in turn takes 5 s.

### For the owner to decide
Each was seen in the demo's editor. Each is as README.md or NOTES.md says, but could hurt a user. The numbers go on from the list above.

8. **After a cancellation, a skip can drop work that the outcome never named.** Play a three-step macro 3 times, and cancel during its third command, which works. The outcome says `step 3 (pass 1 of 3)`, but `:skip_pass` drops all of pass 2. If "a" calls "b" 2 times and then does w and x, and the outcome is at the last command of "b", `:skip_pass` drops w and x, and says `finished`. Only `stop_position` shows what will be skipped.
9. **Undoing a run that was taken up doesn't bring its stop back.** Take up by `:skip_step` when `:again` was meant, and undo. The text is just as it was at the stop, but `take_up` says `there's no stopped run to take up`.
10. **Saving an empty recording wipes a macro.** Start recording "m" again, play "m", which is refused, and stop recording to get out. "m" has no steps, and nothing is refused or returned. Only `discard_recording` keeps them.
11. **Undoing a key that came before a run's first event takes an earlier command out of the recording.** While recording, type a, play "m", type b, cancel, and undo. The text is "a", and the recording is empty. README.md says to take the opening marker first, but not that this is the cost, and the demo's `perform`, which callers are told to copy, accepts the key.
12. **A called repetition until failure hides a half-done line.** "all" calls "line" until failure, and "line" fails partway through the second of four lines. The run says `finished`, with no position and no stop, and two lines are untouched. Playing "line" itself would have said where, and left a stop.
13. **A repetition until failure can't be ended by one inside it.** Record "r" as playing "down" until failure and typing x, and play "r" until failure. It types x 33,333 times before the budget stops it.
