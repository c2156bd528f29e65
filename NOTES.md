# Notes

## Open questions
- Should a program that keeps hanging the accelerator be shut out? The spec doesn't say, so it isn't: each of its jobs is judged alone. The caller is told who was to blame, and can stop taking that program's jobs.
- Is a job that goes round a loop hung? We say yes, if it gets no further for the driver's whole patience. The registers can't tell a long loop from an endless one.

## Rules that must always hold
1. My job is never blamed for waiting on another engine.
2. My job is never blamed for being slow, as long as it keeps getting further.
3. Each of my jobs ends exactly once, as finished or failed, and I'm told which.
4. Nothing runs on a failed job's output.
5. My jobs that hadn't started keep their order through a reset.
6. Someone else's hang costs me as little as it can: the whole chip is reset only when resetting one engine didn't work, and a job that can be run again is.
7. None of this changes when the sequence numbers wrap.
