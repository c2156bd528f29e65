# unhang

A driver for an invented graphics accelerator. It tells slow jobs from hung ones, resets the guilty engine, replays other programs' work and tells each program what was lost. It can also limit a job's time, and shut out a program that hogs the accelerator. It comes with a simulated accelerator, whose jobs you can make hang.

Add it with `stet add PATH/TO/unhang gpu/unhang`. Here a game hangs the drawing engine, and an editor's job is queued behind it:

```stet
import gpu/unhang { Driver, Job }
import gpu/unhang/device { Accelerator }
import gpu/unhang/simulator { Lab, Simulator, Work }

fn main() {
  with Accelerator, Lab = Simulator.new() {
    var driver = Driver(patience: 10ms)
    game = driver.open_program()
    editor = driver.open_program()
    frame = driver.add_buffer()
    faulty = Lab.load(Work { length: 100, fault: :stalls_at(40) })
    sound = Lab.load(Work { length: 100 })

    _ = driver.submit(game, Job { engine: :drawing, commands: faulty, writes: [frame] })
    _ = driver.submit(game, Job { engine: :copying, commands: sound, reads: [frame] })
    _ = driver.submit(editor, Job { engine: :drawing, commands: sound })

    while driver.unfinished() > 0 {
      Lab.advance(1ms)
      driver.poll(Lab.now())
    }

    for program in [game, editor] {
      while driver.next_notice(program) is some(notice) {
        Console.print("job {notice.job}: {notice.outcome}")
      }
    }
  }
}
```
```text
job 1: failed(hung)
job 2: failed(input_lost(1))
job 3: finished
```

For a longer story, run `stet run demo/main.stet`.

## The driver's calls

| Call | What it does |
|-|-|
| `open_program()`, `close_program(program)` | Adds or removes a program, which has its own notices. It may be opened with the limits below. |
| `shut_out(program)` | Shuts a program out for good, whether it's open or closed. It resets nothing, and only returns an account if it reads an impossible completion, and so shuts down. |
| `is_shut_out(program)` | Says whether an open program is shut out. It fails for a closed one. |
| `add_buffer()`, `forget_buffer(buffer)` | Starts or stops tracking a piece of memory. |
| `submit(program, job)` | Queues a job and returns its id. It never waits. |
| `poll(now)` | Ends completed jobs and recovers from hangs. If it reset anything, it returns who was to blame, and which programs it shut out. Call it on a timer, several times per `patience`, with any reading of the clock that was taken since the previous poll returned. |
| `next_notice(program)` | Says how one job ended. Notices are kept until they're taken. |
| `spoiled_by(buffer)` | Names the failed job that should have filled a buffer, so that a compositor can skip that window. |
| `is_in_use(buffer)` | Says whether any program's job that reads or writes a buffer hasn't ended. It fails for a forgotten buffer. |
| `refill(buffer)` | Says that all that's in a buffer has just been replaced, without the accelerator. That clears it if it's spoiled, and the result says whether it was. It fails for a forgotten buffer. |
| `unfinished()` | Counts the jobs that haven't ended. |

A job lists the buffers that it reads and writes, and the driver works out its waits from those. **A write replaces the whole buffer,** so a job that changes only part of one has to list it in `reads` too. Don't give one driver's programs or buffers to another, which may take them for its own.

A recovery's account prints as one line with all of its parts, to the log or the console, as in `Log.line("{recovery}")`:

```text
Recovery { findings: [Finding { engine: drawing, job: 1, program: program 0, verdict: job_hung }], remedy: engine_reset, lost: 1, kept: 0, shut_out: [] }
```

A finding, the list of findings and a program each print alone as they do there. No two programs of one driver ever print alike.

| A job fails with | When |
|-|-|
| `hung` | It was running, and went back or got no further for `patience`. |
| `overran` | It wasn't found hung, but was still running after its program's time limit, or after the last patience of a program that's shut out. |
| `shut_out` | Its program was shut out, and it was due to start or be replayed, or a chip reset cut it short. |
| `input_lost(job)` | It reads the output of that job, which failed. It never ran. |
| `interrupted` | A chip reset cut it short, and it writes a buffer that it reads. Any other job is replayed, unless its program is shut out. |
| `device_lost` | No reset worked, or the accelerator reported an impossible completion. |

## Limits and shutting out

```stet
game = driver.open_program(time_limit: 100ms, offence_limit: OffenceLimit { count: 3, span: 1s })
```

Import `OffenceLimit` along with `Driver`. Either limit may be left out, and both still apply once the program is closed. A value that isn't above zero panics. The deadlines here are for steady polls, five or more per `patience`, and the driver's own pauses put them off (see below).

- **`time_limit`** counts by the clock from a job's start, so queuing and waiting are free, and a replay counts afresh. A job overruns no sooner than that, and within five times `patience` after it. One that completes before it's stopped has finished.
- **`offence_limit`** shuts the program out in the recovery that finds the last of `count` offences within `span`. An offence is a job that's hung or overruns, and one that's a whole `span` old no longer counts. A recovery that ends in a shutdown shuts nobody out.
- **Once a program is shut out,** its new jobs are refused, and those that haven't started fail at once. One that's running gets one more `patience`, in place of any time limit, and then overruns within five times `patience` of the shutting out. Its notices can still be taken.

## The driver's own pauses

The driver pauses both engines to recover, and to shut out a program that has unfinished jobs. **Those pauses grow with the queued jobs, and with the buffers that those use.** One takes about 0.2 s with a million jobs queued, or 0.4 s with 100,000 that each read 100 buffers.

They don't count toward any job's time limit or last patience, or toward standing still. The brief pause of an ordinary look does count toward a limit. The driver can't tell how long a pause took, so it leaves out the whole time between the readings that could be on either side:

- **A recovery** may put off an overrun's deadline by its own length, plus the time between two polls. That's the time between their readings, so it's longer if one is stale and the next is fresh.
- **A call of `shut_out`** may put off finding a hang or an overrun by its own length, plus twice `patience`. It costs two polls, since the next one's reading may be from before the call.
- **A steady stream of such calls, even one before every second poll, holds off finding hangs and overruns** for as long as it lasts.

## Refilling a buffer

A spoiled buffer fails its readers until a job writes it again, or until it's refilled, as when a program loads it from disk or draws on the processor. `refill` clears that buffer alone, and jobs that have failed stay failed. It never waits or touches the accelerator, and works after a shutdown too.

**A refill doesn't stop jobs that were submitted before it.** One that writes the buffer will still overwrite it, as when a game is shut out with a frame still running. So new readers wait for the last such job. If that fails, they fail too, and the buffer is spoiled again. One that reads the buffer, even another program's, may still be reading it while you fill it. A refill is never turned down for either, so ask first:

```stet
if not driver.is_in_use(window) {
  draw_on_processor(window)
  driver.refill(window)
}  // Otherwise, ask again after a later poll.
```

Once a buffer isn't in use, no job submitted so far will touch it again. It may stay in use on account of a job that has failed, but only until the jobs submitted before that one on its engine have ended. Asking changes nothing, never waits or touches the accelerator, and works after a shutdown too.

## How it works

- **Ordinary work.** Each engine has a ring of 64 packets, with 8-bit sequence numbers. A submission writes a packet and a doorbell, and a poll reads one register for each busy engine. ring.stet explains how waits stay right across a wrap.
- **Finding the culprit.** If an engine completes nothing for `patience`, the driver pauses both engines and reads their position and wait registers. A job is hung if a second look finds it running and no further on, so a stall is found in one to three times `patience`, plus a few polls. An engine that won't start a ready job is found as quickly as a stall, and is reset with nobody blamed. The driver tells whether a job is ready from what the other engine has completed, so the wait register may clear as soon as the wait is met, or only as the job starts.
- **Loops.** Once a look has seen a job running, each poll reads its position too, without a pause. If one finds it further back than the poll before did, the next look fails it as hung. So with steady polls, five or more per `patience`, a loop whose lap is longer than the time between polls is found within one lap plus five times `patience`, from the job's start. That holds down to two polls per `patience` too, unless the lap is longer by less than one command. Such a loop may only seem to stall, and take four times `patience` plus six polls.
- **Quicker loops.** One whose lap is no longer than the time between polls can keep step with them, and seem to creep forward as a slow job does. At worst it takes a look for each command in the loop and two more, and looks are at most `patience` plus two polls apart. With a `patience` of 10 ms and a poll every 1 ms, a loop of 999 commands of 1 us holds its engine for 1 s, unless its program has a time limit.
- **Overruns.** They're judged at the same looks as hangs, so they cost no more pauses or reads. A job is timed from the poll after the look that first sees it running, which can't be before its start.
- **Shutting out.** If the program has unfinished jobs, the call pauses both engines, withdraws those jobs and renumbers the rest (shutting_out.stet).
- **Recovery.** It resets the stuck engine, or failing that the chip, or failing that it shuts down. Then it withdraws the failed jobs and renumbers the rest (recovery.stet).
- **A second freeze.** An engine that freezes again, before it has started any job, counts as one that the reset didn't help. That can happen if the job that it first froze at is shut out, and then two freezes that could each be cured can end in a chip reset or a shutdown.

device.stet is the accelerator's data sheet. To drive something other than the simulator, provide its `Accelerator` port.

In bench/main.stet, a job that waits for the other engine costs the driver about 70 ns from submission to notice. A refill takes a few nanoseconds, and so does `is_in_use`, however many jobs are queued.

## What's proved, and what's tested

The proofs cover any series of the driver's calls, whatever the registers say. The main claims are in rules.stet, and on `submit`, `poll`, `shut_out`, `is_in_use` and `refill`. A program that imports the package proves some of them again, which takes a minute or two the first time.

Below, a *look* is when `poll` pauses the engines and reads their registers.

| Rule | Proved | Only tested |
|-|-|-|
| A waiting or slow job is never called hung | A job is only called hung if a look finds it running, and it has gone back or got no further since the last look. | That it had a whole `patience` to get further, and that the positions that were compared were all its own |
| A job only overruns once its time is up | It's still running, and the driver has timed it for its program's whole limit, or for a `patience` if that's shut out. With no time limit, it can't overrun until its program is shut out. | That the timing begins no sooner than the job's start, or the shutting out |
| The driver's pauses get no job blamed | The clock that times jobs and looks stands still from the reading of a poll that recovers to the next, and for the two polls after `shut_out` pauses the engines. Otherwise it keeps up with the readings. | That the whole pause falls in what's left out, so that each job gets its full time |
| A healthy engine is never called frozen | A look that finds a job not running tells rightly whether it's ready or held back, whatever the wait register says. One that's held back is waiting if that register shows any wait. The watchdog only calls an engine frozen if it's given the same finding twice in a row, and never for a waiting job. | The rule as a whole, with either kind of wait register, and that the engine had a whole `patience` between those looks |
| `poll` says who was to blame | The jobs that fail as `hung` or `overran` are exactly those that its result blames for that. | Which job it says that a waiting one is waiting for |
| Every job ends exactly once | An accepted job stays queued until it ends, and its outcome never changes. Its own program, unless it's closed, gets exactly one notice. A shutdown ends every job. | That a job is only called finished once the engine has completed it, and the order of notices |
| Nothing runs on a failed job's output | Every job that reads that output fails too, however indirectly. `spoiled_by` names a buffer's last writer exactly when that has failed, until a refill. No job can start before the jobs that write its inputs, or earlier ones that use its outputs, have ended. | |
| A failed job never runs | It never starts: it's taken out of its ring while the engines are paused. After a shutdown they stay paused, and reading an impossible completion always causes one. | That a job which fails while it's running is stopped, by a reset of its engine |
| Jobs keep their order through a reset | After every call, each engine is set to run its unfinished jobs in the order of submission, unless the driver has shut down. | |
| A hang costs as little as it can | A job only fails with `input_lost` if it reads that failed job's output, and with `device_lost` at a shutdown. It's only `interrupted` if it writes what it reads and a reset cut it short, and such a job is never replayed. | That only stuck engines are reset, and the chip only if an engine reset was refused or didn't help |
| A shut-out program's jobs never start | Its new jobs are refused. Those that haven't ended fail, unless they're running, and none is ever replayed. | That `shut_out` lets a running job go on |
| Only the right program is shut out | `shut_out` shuts out just that program, blames no job and resets nothing. `poll` shuts out just those that it names, each of which has an offence limit and has just offended. No other program's jobs fail as `shut_out`. | Counting the offences within the span, and which reason a refusal gives |
| A cleared failure costs no more jobs | `refill` clears any spoiled buffer that isn't forgotten, and says whether it did. That buffer is only spoiled again if another job that writes it fails. That may be one from before the refill, so new readers wait for those. | |
| A buffer that isn't in use won't be touched | If `is_in_use` says no, every job so far that reads or writes the buffer has ended. If it says yes, one of those hasn't, or has failed and an earlier job on its engine hasn't ended. It changes nothing, doesn't call the accelerator, and only fails for a forgotten buffer. | That a job which has ended has stopped running, as in the rows above |
| A refill changes nothing else | It changes no other buffer, and no job, notice or program, and it doesn't call the accelerator. It changes nothing if the buffer isn't spoiled. | |
| A closed program takes no memory | Its record is dropped as soon as all its jobs have ended. | |
| Wrapping changes nothing | A wait is met exactly when the jobs that it's for are complete, however often the numbers wrap. Those are always earlier jobs, so the engines never wait for each other. A stale number in the wait register never makes a ready job seem to be waiting. | |
| Submission is cheap | It only writes packets and doorbells. | That it's two writes, apart from erasing old waits once per lap of a ring |

**Where the proofs stop.**
- **Progress is only tested:** that a hang or an overrun is found in time, that a job waits no longer than it has to, and that every job ends when there's no shutdown. The proofs don't say that a call returns, either. Indexes and sums that aren't proved are checked at run time.
- **The accelerator is trusted** to follow its data sheet, and never to reset itself. If it did, jobs that never ran could be called finished. A false completion that could be true is believed.
- **The caller is trusted** to list each job's buffers truthfully, to have replaced the whole of a buffer that it refills, and to give `poll` a true reading of the clock, taken since the previous poll returned.
- **Races are only tested.** What's proved of the rings holds between calls, and engines that run during a call aren't covered.
- **Printing is only tested.** test/importer.sh does that from a program that has added the package, and runs this page's examples there too.
- **The simulator has no proofs.** It panics if the driver breaks the data sheet.

tests/workloads.tests checks the rules from end to end, on random jobs, faults, limits, shutting out and refills, with the engines racing the driver. tests/pauses.tests draws long pauses and stale readings, and tests/freezes.tests draws other wait registers.
