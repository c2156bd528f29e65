# unhang

A driver for an invented graphics accelerator. It tells slow jobs from hung ones, resets the guilty engine, replays other programs' work and tells each program what was lost. It comes with a simulated accelerator, whose jobs you can make hang.

Add it with `stet add PATH/TO/unhang gpu/unhang`. Here a game hangs the drawing engine, and an editor's job is queued behind it:

```stet
import gpu/unhang { Driver, Job }
import gpu/unhang/device { Accelerator }
import gpu/unhang/simulator { Lab, Simulator, Work }

fn main() {
  with Accelerator, Lab = Simulator.new() {
    var driver = Driver(patience: 10ms)
    game = driver.open_program()
    editor = driver.open_program()
    frame = driver.add_buffer()
    faulty = Lab.load(Work { length: 100, fault: :stalls_at(40) })
    sound = Lab.load(Work { length: 100 })

    _ = driver.submit(game, Job { engine: :drawing, commands: faulty, writes: [frame] })
    _ = driver.submit(game, Job { engine: :copying, commands: sound, reads: [frame] })
    _ = driver.submit(editor, Job { engine: :drawing, commands: sound })

    while driver.unfinished() > 0 {
      Lab.advance(1ms)
      driver.poll(Lab.now())
    }

    for program in [game, editor] {
      while driver.next_notice(program) is some(notice) {
        Console.print("job {notice.job}: {notice.outcome}")
      }
    }
  }
}
```
```text
job 1: failed(hung)
job 2: failed(input_lost(1))
job 3: finished
```

For a longer story, run `stet run demo/main.stet`.

## The driver's calls

| Call | What it does |
|-|-|
| `open_program()`, `close_program(program)` | Adds or removes a program, which has its own notices. |
| `add_buffer()`, `forget_buffer(buffer)` | Starts or stops tracking a piece of memory. |
| `submit(program, job)` | Queues a job and returns its id. It never waits. |
| `poll(now)` | Ends completed jobs and recovers from hangs. If it reset anything, it returns who was to blame. Call it on a timer, several times per `patience`. |
| `next_notice(program)` | Says how one job ended. Notices are kept until they're taken. |
| `spoiled_by(buffer)` | Names the failed job that should have filled a buffer, so that a compositor can skip that window. |
| `unfinished()` | Counts the jobs that haven't ended. |

A job lists the buffers that it reads and writes, and the driver works out its waits from those. **A write replaces the whole buffer,** so a job that changes only part of one has to list it in `reads` too.

| A job fails with | When |
|-|-|
| `hung` | It was running, and got no further for `patience`. |
| `input_lost(job)` | It reads the output of that job, which failed. It never ran. |
| `interrupted` | A chip reset cut it short, and it writes a buffer that it reads. Any other job is replayed. |
| `device_lost` | No reset worked, or the accelerator reported an impossible completion. |

## How it works

- **Ordinary work.** Each engine has a ring of 64 packets, with 8-bit sequence numbers. A submission writes a packet and a doorbell, and a poll reads one register for each busy engine. queue.stet explains how waits stay right across a wrap.
- **Finding the culprit.** If an engine completes nothing for `patience`, the driver pauses both engines and reads their position and wait registers. A job is hung if a second look finds it running and no further on, so a stall is found in one to three times `patience`, plus a few polls. An engine that won't start a ready job is reset too, and nobody is blamed.
- **Recovery.** It resets the stuck engine, or failing that the chip, or failing that it shuts down. Then it withdraws the failed jobs and renumbers the rest (recovery.stet).

device.stet is the accelerator's data sheet. To drive something other than the simulator, provide its `Accelerator` port.

In bench/main.stet, a job that waits for the other engine costs the driver about 65 ns from submission to notice. Recovering with a million jobs queued takes about 0.2 s.

## What's proved, and what's tested

| Rule | Proved | Only tested |
|-|-|-|
| A waiting or slow job is never blamed | The verdict is "hung" exactly when the same job was seen running twice, and had got no further. It's only seen as running if the position register says so. | That the looks are far enough apart, and that the driver fails the job that the verdict names |
| Nothing runs on a failed job's output | Given who reads whose output, a failure reaches every reader, however indirect, and no other job. | Working out the readers and waits from buffers, and failing later readers |
| Every job ends exactly once | Rebuilding a queue either keeps each job or hands it over to be failed. | That every job does end, with one notice |
| Jobs keep their order through a reset | The rebuilt queue keeps them in order. | Writing that queue to the ring |
| It resets as little as it can | Unless it's told to skip the engine reset, the reset step only resets the chip after an engine has refused. | Skipping it only after one that didn't help, and replaying jobs |
| Wrapping changes nothing | Sequence numbers less than 128 apart compare as the full counts do. | That the driver keeps them that close |
| Submission is cheap | It never reads a register. | That it's two writes, apart from erasing old waits once per lap of a ring |

tests/workloads.tests checks the rules from end to end, on random jobs and faults, with the engines racing the driver. Indexes and sums that aren't proved are checked at run time, and the simulator panics if the driver breaks the data sheet.
