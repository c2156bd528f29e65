// Times the driver's own work: a steady stream of jobs, and one hang in front of a long queue.

import ../device { Accelerator, Engine, Register, Sequence, Slot }
import ../simulator { Lab, Simulator, Work }
import ../unhang { Driver, Job }

// An accelerator that completes each job as its doorbell rings, and so takes no time.
type Instant { completed: [Sequence; 2] = [0; 2] }

Instant is Accelerator {
  fn read(self, engine: Engine, register: Register) -> u32 {
    if register == :completed { u32(@completed[Int(engine)]) } else { 0 }
  }

  fn write_packet(self, _engine: Engine, _slot: Slot, _bits: u64) {}
  fn ring_doorbell(edit self, engine: Engine, last: Sequence) { @completed[Int(engine)] = last }
  fn pause(self) {}
  fn resume(self) {}
  fn reset_engine(self, _engine: Engine) -> Bool { false }
  fn reset_chip(self) -> Bool { false }
}

fn main() {
  with Accelerator = Instant {} { time_stream(20_000_000) }
  with Accelerator, Lab = Simulator.new() { time_recovery(1_000_000) }
}

// Each job reads what the one before it wrote on the other engine.
fn time_stream(jobs: Int) {
  var driver = Driver(patience: 1s), finished = 0
  program = driver.open_program()
  buffers = [driver.add_buffer(), driver.add_buffer()]
  start = Clock.monotonic()
  for n in 1..=jobs {
    reads = [buffers[n % 2]]
    writes = [buffers[1 - n % 2]]
    _ = driver.submit(program, Job { engine: Engine.all[n % 2], commands: 0, reads, writes })
    if n % 32 != 0 { continue }
    driver.poll(n * 1us)
    while driver.next_notice(program) is some(notice) {
      finished += Int(notice.outcome == :finished)
    }
  }

  nanoseconds = (Clock.monotonic() - start).micros() * 1000 / jobs
  Console.print("{finished.with_commas()} jobs finished, at {nanoseconds} ns each")
}

// Every other job needs the hung job's output.
fn time_recovery(jobs: Int) {
  var driver = Driver(patience: 1ms)
  program = driver.open_program()
  image = [driver.add_buffer()]
  faulty = Lab.load(Work { fault: :stalls_at(0) })
  sound = Lab.load(Work {})
  _ = driver.submit(program, Job { engine: :drawing, commands: faulty, writes: image })
  for n in 1..jobs {
    used = image[..n % 2]
    _ = driver.submit(program, Job { engine: :drawing, commands: sound, reads: used, writes: used })
  }

  while driver.unfinished() > 0 {
    Lab.advance(50us)
    start = Clock.monotonic()
    recovery = driver.poll(Lab.now()) else continue
    time = Clock.monotonic() - start
    Console.print(
      "{recovery.lost.with_commas()} jobs lost and {recovery.kept.with_commas()} kept, in {time}"
    )
  }
}
