# Notes

## Open questions
- How soon must a looping job be found? Most are found in a few looks, but one that keeps step with the looks seems to creep forward. With a `patience` of 10 ms and a poll exactly every 1 ms, a loop of 647 commands holds its engine for 7 s, and one of 10,999 for 2 minutes. Reading a slow job's position at every poll would shorten that, for more reads. Only a limit on a job's whole time would bound it, and that would blame slow jobs.

## Rules that must always hold
1. My job is never blamed for waiting on another engine.
2. My job is never blamed for being slow, as long as it keeps getting further.
3. Each of my jobs ends exactly once, as finished or failed, and I'm told which.
4. Nothing runs on a failed job's output, and a job doesn't run once it has been failed.
5. My jobs that hadn't started keep their order through a reset.
6. Someone else's hang costs me as little as it can: the whole chip is reset only when resetting one engine didn't work, and a job that can be run again is.
7. None of this changes when the sequence numbers wrap.

## Other rules
- Each engine runs jobs in the order of submission, whoever submitted them. Jobs on different engines are ordered only if one writes a buffer that the other uses, apart from the next rule.
- A job may go on waiting on account of one that has failed, for no longer than it would have without the failure.
- A sound job never goes back, so one that does is hung.
- Each job is judged alone, so a program that keeps hanging isn't shut out.
- A chip reset doesn't wait for a job on the other engine.
- Notices come in the order that the driver ends jobs, so a failure can come before an earlier job's notice.
- A job that reads a spoiled buffer is accepted, and fails at once. A failed job spoils what it would have written, even if it never ran.
- A job is refused, with no id or notice, if its program is closed, one of its buffers is forgotten or the driver has shut down.
- A closed program's jobs still run, and their notices are dropped.
- Any program may use any buffer that it's given. Keeping one driver's programs and buffers away from another is the caller's duty.
- A shutdown is for good, and fails every job that the driver didn't know to be complete.
