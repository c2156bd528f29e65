# Notes

## Open questions
None.

## Rules that must always hold
1. My job is never blamed for waiting on another engine.
2. My job is never blamed for being slow, as long as it keeps getting further, unless it has run for my whole time limit or I've been shut out.
3. Each of my jobs ends exactly once, as finished or failed, and I'm told which.
4. Nothing runs on a failed job's output, and a job doesn't run once it has been failed.
5. My jobs that hadn't started keep their order through a reset.
6. Someone else's hang costs me as little as it can: the whole chip is reset only when resetting one engine didn't work, and a job that can be run again is.
7. None of this changes when the sequence numbers wrap.
8. With steady polls, five or more per patience, a looping job whose lap is longer than the time between them holds its engine for at most one lap plus five times the patience.
9. Once a program has been shut out, none of its jobs starts, or starts again.
10. Once a buffer of mine has been cleared, the failure that had spoiled it costs me no more jobs through that buffer.
11. A refill never clears another buffer, and never brings back a job that has failed.
12. A pause for someone else's recovery or shutting out never gets my job blamed, or me shut out.
13. A healthy engine that follows the data sheet is never called frozen.
14. When I'm told that a buffer isn't in use, no job submitted so far will touch it again.
15. An account prints as one line with all of its parts, in any program that has added the package.
16. A program prints the same alone as in an account, and no two programs of one driver print alike.

## Other rules
- Each engine runs jobs in the order of submission, whoever submitted them. Jobs on different engines are ordered only if one writes a buffer that the other uses, apart from the next rule.
- A job may go on waiting on account of one that has failed, for no longer than it would have without the failure.
- A sound job never goes back, so one that does is hung. Once a look has seen a job running, every poll reads its position, to see whether it's further back in the same run than at the poll before. If it is, it waits for the next look, and has finished if it completes before that.
- Standing still is only judged from one look to the next, over a whole patience with the engines running.
- A program may have a time limit, a limit on offences, or both, which still apply once it's closed. Each value must be above zero.
- A time limit counts by the clock from the job's start, and afresh for a replay. A job overruns no sooner than that, and within five patiences after it, unless pauses put that off. One that completes before it's stopped has finished, and one that's also found hung is hung.
- A pause to recover, or to shut a program out, doesn't count toward any time limit or last patience. The brief pause of an ordinary look does.
- Each recovery may put off the deadline for an overrun by its own length, plus the time between two polls. Each call that shuts a program out may put off the deadline for a hang or an overrun by its own length, plus two patiences.
- Any reading of the clock that was taken since the previous poll returned is good enough for a poll. So a steady stream of calls that shut programs out, even one before every second poll, may hold off finding hangs and overruns.
- Only a job that's hung or overruns is an offence, dated by the poll that finds it. One that's a whole span old no longer counts. The one that reaches the count shuts its program out in that recovery, unless that ends in a shutdown.
- Shutting out is for good. The program's completed jobs have finished. Those that are due to start or be replayed fail at once as shut out, whatever they read, and so does an unblamed one that a chip reset cuts short, then or later.
- A job that's running when its program is shut out gets one more patience, in place of what's left of any time limit, and then overruns within five patiences of the shutting out, unless pauses put that off. It can still be found hung meanwhile.
- The call that shuts a program out resets nothing, and does nothing the second time or after a shutdown. If it reads an impossible completion, the driver shuts down, and the program isn't shut out.
- An engine is frozen if two looks in a row find its job ready and not started, or find it held back with no wait showing. One that shows any wait while its job is held back is waiting.
- An engine that freezes again, before it has started any job, counts as one that the reset didn't help.
- If the job that a frozen engine won't start is shut out, the resets begin again from the mildest for the next job.
- A chip reset doesn't wait for a job on the other engine.
- Notices come in the order that the driver ends jobs, so a failure can come before an earlier job's notice.
- A job that reads a spoiled buffer is accepted, and fails at once. A failed job spoils what it would have written, even if it never ran.
- A refill clears a spoiled buffer, any number of times, and says whether it did. It changes nothing if the buffer isn't spoiled, and is refused if it's forgotten, but never because of an earlier job. It never waits or touches the accelerator, lets no program back in, and works after a shutdown too.
- After a refill, the last unfinished job that writes the buffer, if there is one, counts as its writer. New readers wait for it, and if it fails, it spoils the buffer again.
- A buffer is in use while any program's job that reads or writes it hasn't ended. It may stay so on account of a job that has failed, but only until the jobs submitted before that one on its engine have ended.
- Asking whether a buffer is in use changes nothing, never waits or touches the accelerator, and takes no longer when many jobs are queued. It's refused for a forgotten buffer, and works after a shutdown.
- A job is refused, with no id or notice, for the first of these that holds: the driver has shut down, its program is closed, its program is shut out, or one of its buffers is forgotten.
- A closed program's jobs still run, and their notices are dropped. Once they have ended, it takes no memory.
- Any program may use any buffer that it's given. Keeping one driver's programs and buffers away from another is the caller's duty.
- A shutdown is for good, and fails every job that the driver didn't know to be complete.
