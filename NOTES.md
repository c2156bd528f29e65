# Notes

## Open questions
- Should an engine get a second round of resets if it froze at a job that was then shut out? If it freezes again at the very next job, straight after the reset, that looks just like a reset that didn't help. So the driver goes on to the next remedy, as it always has, and two freezes that could each be cured can end in a chip reset or a shutdown.

## Rules that must always hold
1. My job is never blamed for waiting on another engine.
2. My job is never blamed for being slow, as long as it keeps getting further, unless it has run for my whole time limit or I've been shut out.
3. Each of my jobs ends exactly once, as finished or failed, and I'm told which.
4. Nothing runs on a failed job's output, and a job doesn't run once it has been failed.
5. My jobs that hadn't started keep their order through a reset.
6. Someone else's hang costs me as little as it can: the whole chip is reset only when resetting one engine didn't work, and a job that can be run again is.
7. None of this changes when the sequence numbers wrap.
8. With steady polls, five or more per patience, a looping job whose lap is longer than the time between them holds its engine for at most one lap plus five times the patience.
9. Once a program has been shut out, none of its jobs starts, or starts again.

## Other rules
- Each engine runs jobs in the order of submission, whoever submitted them. Jobs on different engines are ordered only if one writes a buffer that the other uses, apart from the next rule.
- A job may go on waiting on account of one that has failed, for no longer than it would have without the failure.
- A sound job never goes back, so one that does is hung. Once a look has seen a job running, every poll reads its position, to see whether it's further back in the same run than at the poll before. If it is, it waits for the next look, and has finished if it completes before that.
- Standing still is only judged from one look to the next, over a whole patience.
- A program may have a time limit, a limit on offences, or both, which still apply once it's closed. Each value must be above zero.
- A time limit counts by the clock from the job's start, pauses included, and afresh for a replay. A job overruns no sooner than that, and within five patiences after it. One that completes before it's stopped has finished, and one that's also found hung is hung.
- Only a job that's hung or overruns is an offence, dated by the poll that finds it. One that's a whole span old no longer counts. The one that reaches the count shuts its program out in that recovery, unless that ends in a shutdown.
- Shutting out is for good. The program's completed jobs have finished. Those that are due to start or be replayed fail at once as shut out, whatever they read, and so does an unblamed one that a chip reset cuts short, then or later.
- A job that's running when its program is shut out gets one more patience, in place of what's left of any time limit, and then overruns within five patiences of the shutting out. It can still be found hung meanwhile.
- The call that shuts a program out resets nothing, and does nothing the second time or after a shutdown. Its pause gets no sound job blamed, and puts off finding a hang or an overrun by two patiences at most. If it reads an impossible completion, the driver shuts down, and the program isn't shut out.
- If the job that a frozen engine won't start is shut out, the resets begin again from the mildest for the next job.
- A chip reset doesn't wait for a job on the other engine.
- Notices come in the order that the driver ends jobs, so a failure can come before an earlier job's notice.
- A job that reads a spoiled buffer is accepted, and fails at once. A failed job spoils what it would have written, even if it never ran.
- A job is refused, with no id or notice, for the first of these that holds: the driver has shut down, its program is closed, its program is shut out, or one of its buffers is forgotten.
- A closed program's jobs still run, and their notices are dropped. Once they have ended, it takes no memory.
- Any program may use any buffer that it's given. Keeping one driver's programs and buffers away from another is the caller's duty.
- A shutdown is for good, and fails every job that the driver didn't know to be complete.
