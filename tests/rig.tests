// Helpers for tests that run the driver on the simulator.

import ../device { Engine }
import ../simulator { Lab, Work }
import ../unhang { Buffer, Driver, JobId, Outcome, Program }

pub data Rig { driver: Driver, game: Program, editor: Program }

pub fn Rig.new() -> Rig {
  var driver = Driver.new()
  game = driver.open_program()
  editor = driver.open_program()
  Rig { driver, game, editor }
}

pub fn Rig.submit(
  edit self,
  program: Program,
  engine: Engine,
  work: Work = Work {},
  reads: [Buffer] = [],
  writes: [Buffer] = [],
) -> ignorable JobId {
  @driver.submit(program, unhang.Job { engine, commands: Lab.load(work), reads, writes })
}

pub fn Rig.run_until_idle(edit self) {
  deadline = Lab.now() + 1s
  while not @driver.is_idle() {
    if Lab.now() > deadline { panic("some job never ended") }
    Lab.advance(10us)
    @driver.poll()
  }
}

pub fn Rig.notices(edit self, program: Program) -> List<(JobId, Outcome)> {
  var all = List<(JobId, Outcome)>()
  while @driver.next_notice(program) is some(notice) { all.push((notice.job, notice.outcome)) }
  all
}

pub fn all_finished(jobs: [JobId]) -> List<(JobId, Outcome)> {
  jobs.map(job => (job, Outcome.finished))
}
