# Notes

## Open questions
- May a loop overrun rule 8 if there are fewer than five polls per patience? One whose lap is less than a command longer than the time between polls may never be seen further back, and is then found by standing still, which the ticket leaves as it was. That can take four times the patience plus six polls. With a patience of 10 ms and a poll every 3 ms, two commands of 1,625 us hold the engine for 53.9 ms, where the rule gives 53.25 ms. Meeting the rule there means changing when the looks come, and so when stalls are found.
- Should a job that has gone back be reset at that very poll? It's left for the next look, about a patience later at most, which is within rule 8. A reset pauses both engines, for a time that the driver can't measure. Doing that between looks would either cut the other job's patience short or find its stall later. So a job that goes back, and yet completes before that look, is called finished.

## Rules that must always hold
1. My job is never blamed for waiting on another engine.
2. My job is never blamed for being slow, as long as it keeps getting further.
3. Each of my jobs ends exactly once, as finished or failed, and I'm told which.
4. Nothing runs on a failed job's output, and a job doesn't run once it has been failed.
5. My jobs that hadn't started keep their order through a reset.
6. Someone else's hang costs me as little as it can: the whole chip is reset only when resetting one engine didn't work, and a job that can be run again is.
7. None of this changes when the sequence numbers wrap.
8. With steady polls, a looping job whose lap is longer than the time between them holds its engine for at most one lap plus five times the patience.

## Other rules
- Each engine runs jobs in the order of submission, whoever submitted them. Jobs on different engines are ordered only if one writes a buffer that the other uses, apart from the next rule.
- A job may go on waiting on account of one that has failed, for no longer than it would have without the failure.
- A sound job never goes back, so one that does is hung. Once a look has seen a job running, every poll reads its position, to see whether it's further back in the same run than at the poll before.
- Standing still is only judged from one look to the next, over a whole patience.
- Each job is judged alone, so a program that keeps hanging isn't shut out.
- A chip reset doesn't wait for a job on the other engine.
- Notices come in the order that the driver ends jobs, so a failure can come before an earlier job's notice.
- A job that reads a spoiled buffer is accepted, and fails at once. A failed job spoils what it would have written, even if it never ran.
- A job is refused, with no id or notice, if its program is closed, one of its buffers is forgotten or the driver has shut down.
- A closed program's jobs still run, and their notices are dropped.
- Any program may use any buffer that it's given. Keeping one driver's programs and buffers away from another is the caller's duty.
- A shutdown is for good, and fails every job that the driver didn't know to be complete.
