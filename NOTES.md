# Notes

## Open questions
- Should a program that keeps hanging the accelerator be shut out? The spec doesn't say, so it isn't: each of its jobs is judged alone. The caller is told who was to blame, and can stop taking that program's jobs.
- May a sound job loop? We say no: on this accelerator its position only moves forward, and one that's seen to go back is hung. The registers couldn't tell a long loop from an endless one.
- Should a chip reset wait for a job that's running on the other engine? It doesn't, since that job may take any time. So a job that writes what it reads can be lost through no fault of its own.

## Rules that must always hold
1. My job is never blamed for waiting on another engine.
2. My job is never blamed for being slow, as long as it keeps getting further.
3. Each of my jobs ends exactly once, as finished or failed, and I'm told which.
4. Nothing runs on a failed job's output, and a job doesn't run once it has been failed.
5. My jobs that hadn't started keep their order through a reset.
6. Someone else's hang costs me as little as it can: the whole chip is reset only when resetting one engine didn't work, and a job that can be run again is.
7. None of this changes when the sequence numbers wrap.

## Other rules
- Each engine runs jobs in the order of submission, whoever submitted them. Jobs on different engines are ordered only if one writes a buffer that the other uses.
- Notices come in the order that jobs end, so a failure can come before an earlier job's notice.
- A job that reads a spoiled buffer is accepted, and fails at once. A failed job spoils what it would have written, even if it never ran.
- A job is refused, with no id or notice, if its program is closed, one of its buffers is forgotten or the driver has shut down.
- A closed program's jobs still run, and their notices are dropped.
- Any program may use any buffer that it's given. A program or a buffer only means something to the driver that made it.
- A shutdown is for good, and fails every job that the driver didn't know to be complete.
