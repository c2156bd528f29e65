# Notes

## Open questions
- Should a program that keeps hanging the accelerator be shut out? The spec doesn't say, so it isn't: each of its jobs is judged alone. The caller is told who was to blame, and can stop taking that program's jobs. Otherwise each hang costs a pass over all the queued jobs, and hangs that need a chip reset can keep restarting a long job on the other engine.
- May a sound job loop? We say no: on this accelerator its position only moves forward, and one that's seen to go back is hung. The registers couldn't tell a long loop from an endless one.
- How soon must a looping job be found? Most are found in a few looks, but one that keeps step with the looks seems to creep forward. With a `patience` of 10 ms and a poll exactly every 1 ms, a loop of 647 commands holds its engine for 7 s, and one of 10,999 for 2 minutes. Reading a slow job's position at every poll would shorten that, for more reads. Only a limit on a job's whole time would bound it, and that would blame slow jobs.
- Should a job stop waiting on account of one that has failed? A job that writes a buffer which a failed job was to use still waits for the jobs that were ahead of that one. So a redraw after a hang can sit behind an unrelated long copy, as it would have without the hang. Avoiding that means storing every queued job's buffers, which makes each submission dearer.
- Can the accelerator reset itself? Its data sheet doesn't say so, and we assume not. If it did, the driver would usually shut down. But if number 0 was in a ring just then, the jobs up to that one would be called finished without having run.
- Should a driver refuse another driver's programs and buffers? It can't tell them from its own, so one that's kept after a shutdown may name someone else's in the new driver. Refusing them needs a number that differs for each driver, from the caller or from `Random`.
- Should a chip reset wait for a job that's running on the other engine? It doesn't, since that job may take any time. So a job that writes what it reads can be lost through no fault of its own.

## Rules that must always hold
1. My job is never blamed for waiting on another engine.
2. My job is never blamed for being slow, as long as it keeps getting further.
3. Each of my jobs ends exactly once, as finished or failed, and I'm told which.
4. Nothing runs on a failed job's output, and a job doesn't run once it has been failed.
5. My jobs that hadn't started keep their order through a reset.
6. Someone else's hang costs me as little as it can: the whole chip is reset only when resetting one engine didn't work, and a job that can be run again is.
7. None of this changes when the sequence numbers wrap.

## Other rules
- Each engine runs jobs in the order of submission, whoever submitted them. Jobs on different engines are ordered only if one writes a buffer that the other uses, apart from the wait on a failed job's account above.
- Notices come in the order that the driver ends jobs, so a failure can come before an earlier job's notice.
- A job that reads a spoiled buffer is accepted, and fails at once. A failed job spoils what it would have written, even if it never ran.
- A job is refused, with no id or notice, if its program is closed, one of its buffers is forgotten or the driver has shut down.
- A closed program's jobs still run, and their notices are dropped.
- Any program may use any buffer that it's given. A program or a buffer only means something to the driver that made it.
- A shutdown is for good, and fails every job that the driver didn't know to be complete.
