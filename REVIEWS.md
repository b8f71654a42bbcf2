# Reviews

## 2027-01-09, after renaming was added
**I found no bug.**

What I tried, from a separate project that adds the package:
- 30 million random operations against a model of my own: edits, renames, recording, `take_back`, runs, failures, answers, cancellations and take-ups, in any order. It used empty and odd names, counters at their limits, budgets from 0 and a `merge` whose grouping matters. The macros, recording, counters, events, position and stop always agreed.
- Size. A rename among 100,000 macros takes 11 ms, or 43 ms during a run, and one of a million calls in a single macro takes 58 ms.
- README.md's example, which prints what it says.
- Seven slips in a scratch copy, in renaming and in the methods that the claims read through. `stet prove` passed none of them.

### For the owner to decide
Each of these is as README.md or NOTES.md says, but could hurt a user.
1. **Renaming loses a stop for good.** "tmp" is u, v. Play it 3 times with a budget of 3, and rename it "tick". `take_up` is refused with `"tmp" has been edited since that run began`, and still is after renaming it back. The rest of the run has to be done by hand. (The third open question in NOTES.md.)
2. **Renaming a macro while it's being recorded again takes its callers away from the new steps.** "a" calls "tmp", which is u, v. Start recording "tmp", record w, rename "tmp" to "tick", and save. "a" still does u, v. Renaming it back before saving is refused. (The first two open questions.)
3. **A rename can get past the check that protects a macro that's being recorded again** (rule 8). "m" is u, v, "tmp" calls "m", and "a" calls the missing "later". Start recording "m", play "a", rename "tmp" to "later", and save. u and v are gone, and "m" calls itself until its budget is spent. Nothing is refused.
4. **Taking back a long merged step can take minutes.** With a `merge` that joins letters, as README.md's does, record 40,000 letters and call `take_back` for each, as README.md asks if one undo takes back a paste that arrived as keys. That takes 4 minutes. 20,000 take 25 s and 5,000 take 0.5 s, though recording 20,000 takes 4 ms. Taking back 40,000 commands with a counter change after each takes 32 s.
5. **Mending with a macro that repeats until failure loses the stop.** Stop "m" as in 1, and play "fix" until failure, which ends well. Its stop replaces the one in "m", so `take_up` issues the command of "fix" that failed.
6. **An undone run keeps its changes to counters, so a replay can type another number.** While recording, set n to 0, play a macro that adds 1 to n, undo it, and type n. The person sees 1, and the replay types 0.
7. **A large budget is the only limit on time and memory.** With a budget of 10 million, a macro that only calls itself takes 1.4 GB. With 100 million, one that only adds to a counter spends 5 s in one `next`, which can't be canceled. The default budget is safe.
