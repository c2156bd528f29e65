// Helpers for tests that run the driver on the simulator.

import ../device { Accelerator, Engine }
import ../simulator { Event, Lab, Work }
import ../unhang { Buffer, Driver, JobId, Loss, Outcome, Program, Recovery }

pub const patience = 100us
pub const hang = Work { length: 9, fault: :stalls_at(4) }

pub fn looping(commands: Int, pace: Duration = 1us) -> Work {
  Work { length: commands, pace, fault: :loops_at(commands - 1) }
}

pub data Rig { driver: Driver, game: Program, editor: Program }

pub fn Rig.new(period: Duration = patience) -> Rig {
  var driver = Driver(period)
  game = driver.open_program()
  editor = driver.open_program()
  Rig { driver, game, editor }
}

pub fn Rig.submit(
  edit self,
  program: Program,
  engine: Engine,
  work: Work = Work {},
  reads: [Buffer] = [],
  writes: [Buffer] = [],
) -> ignorable JobId {
  @driver.submit(program, unhang.Job { engine, commands: Lab.load(work), reads, writes })
}

pub fn Rig.run_until_idle(edit self) -> ignorable List<Recovery> {
  var recoveries = List<Recovery>()
  deadline = Lab.now() + 1s
  while @driver.unfinished() > 0 {
    if Lab.now() > deadline { panic("some job never ended") }
    Lab.advance(10us)
    if @driver.poll(Lab.now()) is some(recovery) { recoveries.push(recovery) }
  }

  recoveries
}

// Polls at each multiple of `interval`, until every job has ended or the next would be too late.
pub fn Rig.poll_steadily(
  edit self,
  interval: Duration,
  deadline: Duration,
) -> ignorable List<Recovery> {
  var recoveries = List<Recovery>()
  while @driver.unfinished() > 0 {
    next = interval * (Lab.now().micros() / interval.micros() + 1)
    if next > deadline { break }
    Lab.advance(next - Lab.now())
    if @driver.poll(Lab.now()) is some(recovery) { recoveries.push(recovery) }
  }

  recoveries
}

// Polls at the next multiple of `interval`.
pub fn Rig.poll_next(edit self, interval: Duration) -> ignorable Recovery? {
  Lab.advance(interval - Lab.now() % interval)
  @driver.poll(Lab.now())
}

pub fn Rig.notices(edit self, program: Program) -> List<(JobId, Outcome)> {
  var all = List<(JobId, Outcome)>()
  while @driver.next_notice(program) is some(notice) { all.push((notice.job, notice.outcome)) }
  all
}

pub fn all_finished(jobs: [JobId]) -> List<(JobId, Outcome)> {
  jobs.map(job => (job, Outcome.finished))
}

pub fn all_failed(jobs: [JobId], loss: Loss) -> List<(JobId, Outcome)> {
  jobs.map(job => (job, Outcome.failed(loss)))
}

pub fn accelerator_calls() -> List<Size> {
  [
    Accelerator.read.calls.size,
    Accelerator.write_packet.calls.size,
    Accelerator.ring_doorbell.calls.size,
    Accelerator.pause.calls.size,
    Accelerator.resume.calls.size,
    Accelerator.reset_engine.calls.size,
    Accelerator.reset_chip.calls.size,
  ]
}

pub fn resets(events: [Event]) -> List<Event> {
  events.filter(event => event is :engine_reset(_) | :chip_reset)
}

// Lists the jobs that have started since the last call. A rig loads job n at address n - 1.
pub fn starts() -> List<JobId> {
  Lab.take_events()
    .filter_map(event => if event is :started(_, at) { JobId(Int(at) + 1) } else { none })
}
