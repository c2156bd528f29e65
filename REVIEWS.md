# Reviews

## 2027-01-08, of e135d70
**No bug found.**

### What I tried
- The demo, the benchmark, and README.md's example from a project that imports the package.
- 50,000 random desktops (11.8 million jobs), judged by a model of my own. They mixed every fault, limits, shutting out, closing, forgetting and refilling, with empty jobs, repeated buffers, patiences down to 1 us, and polls from every microsecond to every other patience. The model checked notices, inputs, conflicts between the engines and offences, and, at five or more polls per patience, the deadlines for stalls, loops and overruns. The engines didn't race the driver in these.
- Large inputs: 16,000 hangs in a row (2.3 s of the driver's time), 100 programs with a million jobs shut out one by one (5 s), 100,000 refills, and a job with 100,000 buffers.
- Each gap that README.md or NOTES.md names.

### For the owner to decide
The patience is 10 ms, with a poll every 1 ms and commands of 1 us, unless a case says otherwise.

1. **Forcing one program to quit can get an innocent one shut out for good.** An editor has a time limit of 100 ms and a count of 1, and runs a copy of 90,000 commands. A game has a million jobs queued behind it. Left alone, the copy finishes at 90 ms. If the game is shut out at 30 ms, the call takes 178 ms. I held the simulator paused for that long, and the copy, with 30 ms of its work done, failed as `overran`, and the editor was shut out. NOTES.md says both that a time limit counts "pauses included" and that this call's pause "gets no sound job blamed". Which should win?
2. **A `now` that was read just before `shut_out` gets a sound job called hung.** Take case 8 of the ticket on shutting out (a patience of 100 us, 2 us for each access, and 20 commands of 100 us), in a loop that reads the clock, calls `shut_out` and then polls with that reading. At 18 of the 100 moments that I tried for the call, the driver reset the sound job's engine, and in the one that I looked at, the job failed as `hung`. With a fresh reading it never did. The time is stale, but README.md's table only asks for one "that never goes back". Should the driver allow for this?
3. **A refill can say that it cleared a window, and not last** (the open question in NOTES.md). A game has one frame running and one queued, both writing its window. It's shut out at 1 ms, and the refill returns true. If the running frame stalls, the compositor's next job fails for input lost from it at 23 ms, and the window is spoiled again. If it finishes, it overwrites the refill, and the compositor reads the old frame with no warning. With only the stalled frame, the refill returns false, and the compositor's job fails in the same way. A refill also returns true while another program's earlier job is still *reading* the window, which README.md doesn't warn of, and the refilling program can't find out.

These limits are already settled, and behave as described:

4. **A quick loop** of 999 commands holds its engine for 1 s. That grows with the time between polls: with a patience of 100 ms and a poll every 20 ms, a loop of 19,999 commands holds it for 400 s.
5. **Shutting out a program with a job before every poll** stops hangs from being found: a stall was still there after 10 s. Before every second poll, it's found at 40 ms.
6. **A second freeze** can end in a shutdown. An engine freezes at a game's job, and needs a chip reset. The game is shut out, and the editor's job then freezes it in a way that an engine reset would cure. The driver shuts down at 77 ms.
7. **Chip resets can starve the other engine.** Behind 50 stalls that each need one, an unrelated copy of 25 ms finishes at 1,125 ms, unless the game has a limit on offences.
8. **If the accelerator resets itself** after 250 jobs, with 6 more queued, all 6 are called finished without having run.
9. **Another driver's program** is taken for this one's, so `shut_out` shut out the wrong program.

### What's called proved
README.md called "A failed job never runs" proved, with no part of it only tested. That a *running* job is stopped when it fails isn't proved. With either of these edits, the edited function's claims are all still proved, and only tests fail:
- `inspect` only resets the first finding's engine, though it fails a hung job on the other.
- `evict` withdraws the job that the copying engine is running.

The proofs also take `now` on trust (case 2). README.md now says both.
