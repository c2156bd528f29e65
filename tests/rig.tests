// Helpers for tests that run the driver on the simulator.

import ../device { Accelerator, Engine, Register }
import ../simulator { Event, Lab, Work }
import ../unhang { Buffer, Driver, JobId, Loss, OffenceLimit, Outcome, Program, Recovery }

// The simulator steps through every microsecond, so a rig has the short patience unless a test
// needs another.
pub const short_patience = 100us
pub const drawn_patience = 1ms   // It leaves room to draw the time between polls.
pub const usual_patience = 10ms  // README.md's, for cases with a poll every 1 ms.

pub const hang = Work { length: 9, fault: :stalls_at(4) }

pub fn looping(commands: Int, pace: Duration = 1us) -> Work {
  Work { length: commands, pace, fault: :loops_at(commands - 1) }
}

// An accelerator that gives `bits` for a register just once, after some true answers.
pub data Glitch { register: Register, bits: u32, true_answers: Int }

pub Glitch is Accelerator {
  fn read(edit self, engine: Engine, register: Register) -> u32 {
    if register != @register { return Accelerator.read(engine, register) }
    @true_answers -= 1
    if @true_answers == -1 { @bits } else { Accelerator.read(engine, register) }
  }

  forward write_packet, ring_doorbell, pause, resume, reset_engine, reset_chip
}

// What a program is opened with.
pub data Limits { time: Duration? = none, offences: OffenceLimit? = none }

pub fn shut_out_after(count: Int, span: Duration = 1s) -> Limits {
  Limits { offences: OffenceLimit { count, span } }
}

pub data Rig { driver: Driver, game: Program, editor: Program }

// The game is program 0, and the editor is program 1.
pub fn Rig.new(
  patience: Duration = short_patience,
  game: Limits = Limits {},
  editor: Limits = Limits {},
) -> Rig {
  var driver = Driver(patience)
  programs = [game, editor].map(limits => driver.open_program(limits.time, limits.offences))
  Rig { driver, game: programs[0], editor: programs[1] }
}

pub fn Rig.submit(
  edit self,
  program: Program,
  engine: Engine,
  work: Work = Work {},
  reads: [Buffer] = [],
  writes: [Buffer] = [],
) -> ignorable JobId {
  @driver.submit(program, unhang.Job { engine, commands: Lab.load(work), reads, writes })
}

// Waits 10 us before each poll, however long the last one took, until every job has ended.
pub fn Rig.run_until_idle(edit self) -> ignorable List<Recovery> {
  recoveries = @poll_until(Lab.now() + 1s, () => 10us)
  if @driver.unfinished() > 0 { panic("some job never ended") }
  recoveries
}

// Polls at each multiple of `interval`, until every job has ended or the next would be too late.
pub fn Rig.poll_steadily(
  edit self,
  interval: Duration,
  deadline: Duration,
) -> ignorable List<Recovery> {
  @poll_until(deadline, () => time_to_next(interval))
}

// Polls at the next multiple of `interval`.
pub fn Rig.poll_next(edit self, interval: Duration) -> ignorable Recovery? {
  @poll_after(time_to_next(interval))
}

fn Rig.poll_until(edit self, deadline: Duration, wait: fn() -> Duration) -> List<Recovery> {
  var recoveries = List<Recovery>()
  while @driver.unfinished() > 0 and Lab.now() + wait() <= deadline {
    if @poll_after(wait()) is some(recovery) { recoveries.push(recovery) }
  }

  recoveries
}

fn Rig.poll_after(edit self, wait: Duration) -> Recovery? {
  Lab.advance(wait)
  @driver.poll(Lab.now())
}

fn time_to_next(interval: Duration) -> Duration { interval - Lab.now() % interval }

pub fn Rig.notices(edit self, program: Program) -> List<(JobId, Outcome)> {
  var all = List<(JobId, Outcome)>()
  while @driver.next_notice(program) is some(notice) { all.push((notice.job, notice.outcome)) }
  all
}

pub fn all_finished(jobs: [JobId]) -> List<(JobId, Outcome)> {
  jobs.map(job => (job, Outcome.finished))
}

pub fn all_failed(jobs: [JobId], loss: Loss) -> List<(JobId, Outcome)> {
  jobs.map(job => (job, Outcome.failed(loss)))
}

pub fn accelerator_calls() -> List<Size> {
  [
    Accelerator.read.calls.size,
    Accelerator.write_packet.calls.size,
    Accelerator.ring_doorbell.calls.size,
    Accelerator.pause.calls.size,
    Accelerator.resume.calls.size,
    Accelerator.reset_engine.calls.size,
    Accelerator.reset_chip.calls.size,
  ]
}

pub fn resets(events: [Event]) -> List<Event> {
  events.filter(event => event is :engine_reset(_) | :chip_reset)
}

// Lists the jobs that have started since the last call. A rig loads job n at address n - 1.
pub fn starts() -> List<JobId> {
  Lab.take_events()
    .filter_map(event => if event is :started(_, at) { JobId(Int(at) + 1) } else { none })
}
