# unhang

One faulty drawing job shouldn't take down every window on a computer. This package is a driver for an invented graphics accelerator, which has a drawing engine and a copying engine. It runs jobs from several programs, and tells the slow jobs from the hung ones. When a job hangs, it resets as little as it can, runs the other programs' work again, and tells each program what it lost. It can also limit a job's time, and shut out a program that hogs the accelerator.

It comes with a simulated accelerator, whose jobs you can make hang. Its main rules are proved, and [the last section](#whats-proved-and-whats-only-tested) says which.

## A first run

Add the package to your program with `stet add PATH/TO/unhang gpu/unhang`.

You give the driver a **patience**, which is how long a running job may get no further before it counts as hung. Then you submit jobs, and **poll** the driver on a timer. Each program gets one **notice** for each of its jobs, which says how that job ended.

Here a game hangs the drawing engine, and an editor's job is queued behind it. Put this in src/main.stet, and run it with `stet run`:

```stet
import gpu/unhang { Driver, Job }
import gpu/unhang/device { Accelerator }
import gpu/unhang/simulator { Lab, Simulator, Work }

fn main() {
  with Accelerator, Lab = Simulator.new() {
    var driver = Driver(patience: 10ms)
    game = driver.open_program()
    editor = driver.open_program()
    frame = driver.add_buffer()
    faulty = Lab.load(Work { length: 100, fault: :stalls_at(40) })
    sound = Lab.load(Work { length: 100 })

    _ = driver.submit(game, Job { engine: :drawing, commands: faulty, writes: [frame] })
    _ = driver.submit(game, Job { engine: :copying, commands: sound, reads: [frame] })
    _ = driver.submit(editor, Job { engine: :drawing, commands: sound })

    while driver.unfinished() > 0 {
      Lab.advance(1ms)
      driver.poll(Lab.now())
    }

    for program in [game, editor] {
      while driver.next_notice(program) is some(notice) {
        Console.print("job {notice.job}: {notice.outcome}")
      }
    }
  }
}
```
```text
job 1: failed(hung)
job 2: failed(input_lost(1))
job 3: finished
```

The game's first job hung, and its second needed what the first should have drawn. The editor lost nothing. For a longer story, run `stet run demo/main.stet` in this folder.

## Using the driver

### Programs, buffers and jobs

- `open_program()` adds a program, and `close_program(program)` removes it.
- `add_buffer()` starts tracking a piece of memory, and `forget_buffer(buffer)` stops. Asking about a forgotten buffer fails, and so does refilling it.
- `submit(program, job)` queues a job and returns its id. It never waits.
- `poll(now)` ends the jobs that have been completed, and recovers from hangs. Call it several times per patience, with any reading of the clock that was taken since the previous poll returned.
- `next_notice(program)` takes a program's oldest notice. Notices are kept until they're taken.
- `unfinished()` counts the jobs that haven't ended.

A job lists the buffers that it reads and writes, and the driver works out from those what it has to wait for. **A write replaces the whole buffer,** so a job that changes only part of one has to list it in `reads` too. Don't give one driver's programs or buffers to another driver, which may take them for its own.

To drive something other than the simulator, provide the `Accelerator` port in device.stet, which is also the accelerator's data sheet.

### When a job fails

A notice says that its job has finished, or that it has failed for one of these reasons.

| Reason | What happened |
|-|-|
| `hung` | The job was running, and it went back, or got no further for a whole patience. |
| `overran` | The job wasn't found hung, but was still running when its time was up (see the limits below). |
| `shut_out` | Its program was shut out, and the job was due to start or to be run again, or a chip reset cut it short. |
| `input_lost(job)` | It reads the output of that job, which failed. It never ran. |
| `interrupted` | A chip reset cut it short, and it writes a buffer that it reads. Any other job that's cut short is run again, unless its program is shut out. |
| `device_lost` | The driver has shut down, because no reset worked or the accelerator reported a completion that can't be true. |

To recover, the driver resets the stuck engine. If that doesn't work, it resets the whole chip, and if that doesn't either, it shuts down. The poll then returns an **account**, which has a **finding** on each busy engine's job, to say who was to blame, and names any programs that it shut out. It prints as one line, to the log or the console, as in `Log.line("{recovery}")`:

```text
Recovery { findings: [Finding { engine: drawing, job: 1, program: program 0, verdict: job_hung }], remedy: engine_reset, lost: 1, kept: 0, shut_out: [] }
```

A finding, the list of findings and a program each print alone just as they do there. No two programs of one driver ever print alike.

### Limiting a program, and shutting it out

```stet
game = driver.open_program(time_limit: 100ms, offence_limit: OffenceLimit { count: 3, span: 1s })
```

Import `OffenceLimit` along with `Driver` for this. Either limit may be left out, and both still apply once the program is closed. A value that isn't above zero panics.

- **The time limit** counts by the clock from a job's start, so queuing and waiting are free. A job that's run again gets its whole time afresh, and one that completes before it's stopped has finished.
- **The offence limit** shuts the program out in the recovery that finds the last of `count` offences within `span`. An offence is a job that's hung or overruns, and one that's a whole `span` old no longer counts. A recovery that ends in a shutdown shuts nobody out.

You can also call `shut_out(program)` yourself, whether the program is open or closed. That resets nothing, and only returns an account if it reads a completion that can't be true, and so shuts down. `is_shut_out(program)` says whether an open program is shut out, and fails for a closed one.

Shutting out is for good. The program's new jobs are refused, and those that haven't started fail at once. One that's running gets one more patience, in place of any time limit. The program's notices can still be taken.

### Bringing back a spoiled buffer

A buffer is **spoiled** if the job that should have filled it has failed. `spoiled_by(buffer)` names that job, so that a compositor can skip the window. A spoiled buffer fails its readers until a job writes it again, or until it's refilled.

Call `refill(buffer)` when you've replaced all that's in a buffer without the accelerator, as by loading it from disk. That clears the buffer if it's spoiled, and the result says whether it was. Other buffers stay spoiled, and jobs that have failed stay failed.

**A refill doesn't stop the jobs that were submitted before it.** One that writes the buffer will still overwrite it, as when a game is shut out with a frame still running. So new readers wait for the last such job. If it fails, they fail too, and the buffer is spoiled again. An earlier job, even another program's, may also be reading the buffer while you fill it. A refill is never turned down for either reason, so ask first:

```stet
if not driver.is_in_use(window) {
  draw_on_processor(window)
  driver.refill(window)
}  // Otherwise, ask again after a later poll.
```

A buffer is in use while any program's job that reads or writes it hasn't ended. Once it isn't, no job submitted so far will touch it again. It may stay in use on account of a job that has failed, but only until the jobs submitted before that one on its engine have ended. Asking changes nothing. Neither call waits or touches the accelerator, and both work after a shutdown.

## How long it takes

If an engine completes nothing for a patience, a poll takes a **look**: it briefly pauses both engines, and reads how far each job has got and what it's waiting for. Jobs are only judged at looks, so time limits cost no extra pauses or reads. A job is hung if a second look finds it no further on. Once a look has seen a job running, every poll reads its position too, without a pause. If that has gone back since the poll before, the job is looping, and the next look fails it as hung.

These deadlines are for steady polls, five or more per patience.

- **A stall** is found in one to three patiences, plus a few polls. So is a **frozen** engine, which is one that won't start a job that's ready. It's reset with nobody blamed.
- **An overrun** is found no sooner than the time limit, and within five patiences after it. A job that's left running when its program is shut out overruns within five patiences of that.
- **A loop** whose lap is longer than the time between polls is found within one lap plus five patiences of the job's start. That holds down to two polls per patience too, unless the lap is longer by less than one command. Such a loop may only seem to stall, and take four patiences plus six polls.
- **A quicker loop** can keep step with the polls, and seem to creep forward as a slow job does. At worst it takes a look for each command in the loop and two more, and looks are at most a patience plus two polls apart. With a patience of 10 ms and a poll every 1 ms, a loop of 999 commands of 1 us holds its engine for 1 s, unless its program has a time limit.

An engine that freezes again, before it has started any job, counts as one that the reset didn't help. That can happen if the job that it first froze at is shut out. Two freezes that could each be cured can then end in a chip reset or a shutdown.

### The driver's own pauses

The driver pauses both engines to recover, and to shut out a program that has unfinished jobs. **Those pauses grow with the queued jobs, and with the buffers that they use.** One takes about 0.2 s with a million jobs queued, or 0.4 s with 100,000 that each read 100 buffers.

They don't count toward any job's patience or time limit, though the brief pause of an ordinary look does count toward a limit. The driver can't tell how long a pause took, so it leaves out all the time between the readings that could be on either side. That puts off the deadlines above.

- **A recovery** may put off finding an overrun by its own length, plus the time between two polls' readings. That time is longer if one reading is stale and the next is fresh.
- **A call of `shut_out`** may put off finding a hang or an overrun by its own length, plus two patiences. It costs two polls, since the next one's reading may be from before the call.
- **A steady stream of such calls, even one before every second poll, holds off finding hangs and overruns** for as long as it lasts.

### Ordinary work

Each engine has a ring of 64 packets, with 8-bit sequence numbers that wrap. A submission writes a packet and rings a doorbell, and a poll reads one register for each busy engine. In bench/main.stet, a job that waits for the other engine costs the driver about 70 ns from submission to notice. `refill` and `is_in_use` each take a few nanoseconds, however many jobs are queued.

## What's proved, and what's only tested

Each statement below is proved, unless it says that it's only tested. The proofs cover any series of calls to the driver, whatever the accelerator's registers say. A program that imports the package proves some of them again, which takes a minute or two the first time.

### Who is blamed

- A job is only called hung if a look finds it running, and it has gone back or got no further since the last look. *It's only tested* that it had a whole patience to get further, and that the positions compared were all its own.
- A job only overruns if it's still running, and the driver has timed it for its program's whole limit, or for a patience if the program is shut out. *It's only tested* that the timing begins no sooner than the job's start, or the shutting out.
- That timing stands still from a poll that recovers to the next, and for two polls after `shut_out` pauses the engines. Otherwise it keeps up with the clock. *It's only tested* that this leaves out the whole pause, so that each job gets its full time.
- A look never takes a job that's held back by the other engine for a ready one, or the reverse. A held-back job counts as waiting if its engine shows any wait. An engine is only judged frozen on the same finding twice in a row, and never for a waiting job. *It's only tested* that a healthy engine is never called frozen, whether it stops showing a wait when that's met or when the job starts, and that it had a whole patience between the looks.
- The jobs that fail as `hung` or `overran` are exactly those that the account blames for that. *It's only tested* that the account names the right job for a waiting one to be waiting for.

### How jobs end

- An accepted job stays queued until it ends, and its outcome never changes. Its program gets exactly one notice, unless it's closed. A shutdown ends every job. *It's only tested* that a job isn't called finished before its engine has completed it, and in what order notices come.
- Nothing runs on a failed job's output. Every job that reads it fails too, however indirectly. No job can start before the jobs that write its inputs, or earlier ones that use its outputs, have ended.
- A failed job never starts, since it's withdrawn while the engines are paused. A completion that can't be true always causes a shutdown, after which they stay paused. *It's only tested* that a job which fails while it's running is stopped by a reset.
- After every call, each engine is set to run its unfinished jobs in the order of submission, unless the driver has shut down.
- A job only fails with `input_lost` if it reads that failed job's output, and with `device_lost` at a shutdown. It's only `interrupted` if it writes what it reads and a reset cut it short, and such a job is never run again. *It's only tested* that just the stuck engines are reset, and the chip only if an engine reset was refused or didn't help.

### Who is shut out

- A shut-out program's new jobs are refused. Its unfinished ones fail unless they're running, and none is ever run again. *It's only tested* that `shut_out` lets a running job go on, and which reason a refusal gives.
- `shut_out` shuts out just that program, blames no job and resets nothing. A poll shuts out just the programs that its account names, each of which has an offence limit and has just offended. No other program's jobs fail as `shut_out`. *It's only tested* that offences within the span are counted rightly.

### Buffers

- `spoiled_by` names the last job to write a buffer exactly when that job has failed, until a refill.
- `refill` clears any spoiled buffer that isn't forgotten, and says whether it did. The buffer is only spoiled again if another job that writes it fails, and new readers wait for any such job from before the refill. A refill changes nothing else, and doesn't call the accelerator.
- If `is_in_use` says no, every job so far that reads or writes the buffer has ended. If it says yes, one of those hasn't, or has failed behind an unfinished job on its engine. Asking changes nothing, doesn't call the accelerator, and only fails for a forgotten buffer. *It's only tested* that a job which has ended has stopped running.

### Wrapping and costs

- A wait is met exactly when the jobs that it's for are complete, however often the sequence numbers wrap. Those are always earlier jobs, so the engines never wait for each other. A stale number in an engine's wait register never makes a ready job seem to be waiting.
- Submitting only writes packets and rings doorbells. *It's only tested* that this takes two writes, apart from erasing old waits once per lap of a ring.
- A closed program's record is dropped as soon as all its jobs have ended.

### Where the proofs stop

- **Progress is only tested.** That covers finding a hang or an overrun in time, a job waiting no longer than it has to, and every job ending when there's no shutdown. The proofs don't say that a call returns, either. Indexes and sums that aren't proved are checked at run time.
- **The accelerator is trusted** to follow its data sheet, and never to reset itself. If it did, jobs that never ran could be called finished. A false completion that could be true is believed.
- **You are trusted** to list each job's buffers truthfully, to have replaced the whole of a buffer that you refill, and to give `poll` a true reading of the clock, taken since the previous poll returned.
- **Races are only tested.** What's proved of the rings holds between calls, and doesn't cover engines that run during a call.
- **Printing is only tested.** test/importer.sh does that from a program that has added the package, and runs this page's examples there too.
- **The simulator has no proofs.** It panics if the driver breaks the data sheet.

tests/workloads.tests checks the rules from end to end, on random jobs, faults, limits, shutting out and refills, with the engines racing the driver. tests/pauses.tests tries long pauses and stale readings, and tests/freezes.tests tries other wait registers. To read the claims themselves, start with rules.stet and promises.stet. AGENTS.md has a map of the code.
