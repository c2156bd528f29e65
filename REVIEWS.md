# Reviews

## 2027-01-08, of e135d70
**No bug found.**

### What I tried
- The demo, the benchmark, and README.md's example from a project that imports the package.
- 50,000 random desktops (11.8 million jobs), judged by a model of my own. They mixed every fault, limits, shutting out, closing, forgetting and refilling, with empty jobs, repeated buffers, patiences down to 1 us, and polls from every microsecond to every other patience. The model checked notices, inputs, conflicts between the engines and offences, and, at five or more polls per patience, the deadlines for stalls, loops and overruns. The engines didn't race the driver in these.
- Large inputs: 16,000 hangs in a row (2.3 s of the driver's time), 100 programs with a million jobs shut out one by one (5 s), 100,000 refills, and a job with 100,000 buffers.
- Each gap that README.md or NOTES.md names.

### For the owner to decide
The patience is 10 ms, with a poll every 1 ms and commands of 1 us, unless a case says otherwise.

1. **Forcing one program to quit can get an innocent one shut out for good.** An editor has a time limit of 100 ms and a count of 1, and runs a copy of 90,000 commands. A game has a million jobs queued behind it. Left alone, the copy finishes at 90 ms. If the game is shut out at 30 ms, the call takes 178 ms. I held the simulator paused for that long, and the copy, with 30 ms of its work done, failed as `overran`, and the editor was shut out. NOTES.md says both that a time limit counts "pauses included" and that this call's pause "gets no sound job blamed". Which should win?
2. **A `now` that was read just before `shut_out` gets a sound job called hung.** Take case 8 of the ticket on shutting out (a patience of 100 us, 2 us for each access, and 20 commands of 100 us), in a loop that reads the clock, calls `shut_out` and then polls with that reading. At 18 of the 100 moments that I tried for the call, the driver reset the sound job's engine, and in the one that I looked at, the job failed as `hung`. With a fresh reading it never did. The time is stale, but README.md's table only asks for one "that never goes back". Should the driver allow for this?
3. **A refill can say that it cleared a window, and not last** (the open question in NOTES.md). A game has one frame running and one queued, both writing its window. It's shut out at 1 ms, and the refill returns true. If the running frame stalls, the compositor's next job fails for input lost from it at 23 ms, and the window is spoiled again. If it finishes, it overwrites the refill, and the compositor reads the old frame with no warning. With only the stalled frame, the refill returns false, and the compositor's job fails in the same way. A refill also returns true while another program's earlier job is still *reading* the window, which README.md doesn't warn of, and the refilling program can't find out.

These limits are already settled, and behave as described:

4. **A quick loop** of 999 commands holds its engine for 1 s. That grows with the time between polls: with a patience of 100 ms and a poll every 20 ms, a loop of 19,999 commands holds it for 400 s.
5. **Shutting out a program with a job before every poll** stops hangs from being found: a stall was still there after 10 s. Before every second poll, it's found at 40 ms.
6. **A second freeze** can end in a shutdown. An engine freezes at a game's job, and needs a chip reset. The game is shut out, and the editor's job then freezes it in a way that an engine reset would cure. The driver shuts down at 77 ms.
7. **Chip resets can starve the other engine.** Behind 50 stalls that each need one, an unrelated copy of 25 ms finishes at 1,125 ms, unless the game has a limit on offences.
8. **If the accelerator resets itself** after 250 jobs, with 6 more queued, all 6 are called finished without having run.
9. **Another driver's program** is taken for this one's, so `shut_out` shut out the wrong program.

### What's called proved
README.md called "A failed job never runs" proved, with no part of it only tested. That a *running* job is stopped when it fails isn't proved. With either of these edits, the edited function's claims are all still proved, and only tests fail:
- `inspect` only resets the first finding's engine, though it fails a hung job on the other.
- `evict` withdraws the job that the copying engine is running.

The proofs also take `now` on trust (case 2). README.md now says both.

## 2027-01-08, of 85d16e6
**One small bug found:** a needless reset, on an accelerator other than the simulator.

### What I tried
I looked where the review above didn't, from a project that imports the package.
- A second accelerator, written from device.stet alone. It raced the driver, held it up in the middle of calls for up to four patiences, took up to 3 us to start a job, kept its rings through a reset, put junk in unused register bits, and ran uneven commands and loops that go back to the middle. I ran 420,000 random desktops on it (63 million jobs), with uneven polls, limits and shutting out. I checked each job's inputs, order, notice and cause of failure, and that each engine reset was needed. Only the bug below turned up. These runs had no refills.
- The deadlines for stalls, loops, overruns and the last patience, with the engines racing the driver and the other engine hanging or freezing (200,000 runs). All held.
- 30 million programs and buffers, opened and dropped in turn: memory stayed flat. No old handle came back to life, even after 4.4 billion buffers.
- Polls with a million jobs queued (about 0.1 us each), and 1,000 recoveries with a million buffers (5 s).

### Bugs
1. **A healthy engine that has only been waiting is called frozen, and is reset.**
   - **Input.** Use an accelerator whose wait register clears as soon as the wait is met, just before the job starts. That follows device.stet: "Bit 31 is set while the next job is waiting". A copy of the simulator will do, if it reads that register as 0 once the wait is met. The patience is 10 ms, with a poll every 1 ms. At time 0, submit a copy of 22,000 commands of 1 us that writes an image. Just before the poll at 11 ms, submit a drawing job that reads it. Neither has a fault.
   - **Right answer.** Both finish and nothing is reset, as on the simulator itself. SPEC.md says that the driver "resets as little as it can". README.md says that "only stuck engines are reset", and offers the data sheet to those who drive something else.
   - **What it did.** The poll at 22 ms found the drawing engine `engine_frozen`, and reset it. If the accelerator doesn't acknowledge that reset, the driver resets the whole chip. Both jobs still finished.
   - **How often.** It takes exact timing: a copy that's one command longer or shorter is fine. It came up in 82 of 110,000 random desktops with such a register, at patiences of 8 to 100 us, and in none of 310,000 whose register stays set until the job starts.

### For the owner to decide
1. **A game's hang can get an innocent program shut out for good, with no call of `shut_out`.** This is case 1 above, but the game can bring it about alone. The patience is 10 ms, with a poll every 1 ms. An editor has a time limit of 100 ms and a count of 1, and runs a copy of 60 ms. A game with a count of 1 has a drawing job that stalls, and a million more queued. I let the simulator's clock run for as long as each pause really took. The recovery at 22 ms took 187 ms, so the copy failed as `overran` with about half of its work done, and the editor was shut out. With 1,000 queued, it finished. NOTES.md does say "pauses included", but its rule 6 is that someone else's hang costs me as little as it can. Should the driver's own pauses be free?
2. **A recovery's pause also grows with the buffers that queued jobs read.** README.md gives 0.2 s for a million jobs. With 100,000 jobs that each read 100 buffers it's 0.4 s, for every hang, so 50 hangs in front of them cost 19 s. Nothing limits how much one program may queue.
3. **The simulator takes 4 minutes over `Lab.advance(24h)`,** and 12 s over an hour, even with no job at all. That makes a long span of offences slow to test.
4. **A `Recovery` can't be logged whole,** though it's "for the system's log". `Log.line("{recovery}")` doesn't compile, so a caller has to print its parts, as the demo does.
