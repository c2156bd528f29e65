# Notes

## Open questions
None.

## Rules that must always hold
1. My job is never blamed for waiting on another engine.
2. My job is never blamed for being slow, as long as it keeps getting further, unless it has run for my whole time limit or I've been shut out.
3. Each of my jobs ends exactly once, as finished or failed, and I'm told which.
4. Nothing runs on a failed job's output, and a job doesn't run once it has been failed.
5. My jobs that hadn't started keep their order through a reset.
6. Someone else's hang costs me as little as it can: the whole chip is reset only when resetting one engine didn't work, and a job that can be run again is.
7. None of this changes when the sequence numbers wrap.
8. With steady polls, five or more per patience, a looping job whose lap is longer than the time between them holds its engine for at most one lap plus five times the patience.
9. Once a program has been shut out, none of its jobs starts, or starts again.
10. Once a buffer of mine has been cleared, the failure that had spoiled it costs me no more jobs through that buffer.
11. A refill never clears another buffer, and never brings back a job that has failed.
12. A pause for someone else's recovery or shutting out never gets my job blamed, or me shut out.
13. A healthy engine that follows the data sheet is never called frozen.
14. When I'm told that a buffer isn't in use, no job submitted so far will touch it again.
15. An account prints as one line with all of its parts, in any program that has added the package.
16. A program prints the same alone as in an account, and no two programs of one driver print alike.

## Other rules
- Each engine runs jobs in the order of submission, whoever submitted them. Jobs on different engines are ordered only if one writes a buffer that the other uses. But a job may go on waiting on account of one that has failed, for no longer than it would have without the failure.
- Any program may use any buffer that it's given.
- A job is refused, with no id or notice, for the first of these that holds: the driver has shut down, its program is closed, its program is shut out, or one of its buffers is forgotten.
- A job that reads a spoiled buffer is accepted, and fails at once. A failed job spoils what it would have written, even if it never ran.
- Notices come in the order that the driver ends jobs, so a failure can come before an earlier job's notice.
- A closed program's jobs still run, and their notices are dropped.
- A job that's seen to go back has still finished if it completes before the next look.
- An engine is frozen if two looks in a row find its job ready and not started, or find it held back with no wait showing. If the job that it won't start is shut out, the resets begin again from the mildest for the next job.
- A chip reset doesn't wait for a job on the other engine.
- An offence is dated by the reading of the poll that finds it, so it ages during the driver's pauses.
- When a program is shut out, its completed jobs have finished. Those that are due to start or be replayed fail as shut out, whatever they read.
- The call that shuts a program out does nothing the second time, or after a shutdown. If it causes a shutdown, the program isn't shut out.
- A shutdown is for good, and fails every job that the driver didn't know to be complete.
