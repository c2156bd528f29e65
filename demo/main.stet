// A desktop with a game and an editor. In the second frame the editor is very slow, and in the
// third the game hangs the drawing engine. Later it overruns, and is shut out for that second
// offence, so it draws on the processor instead. Then the user forces a crawling player to quit.
// The editor never loses anything.

import ../device { Accelerator, Engine }
import ../simulator { Lab, Simulator, Work }
import ../unhang { Buffer, Driver, Job, JobId, OffenceLimit, Outcome, Program, Recovery, Verdict }

data Window { name: Text, program: Program, pixels: Buffer }

data Desktop {
  driver: Driver,
  compositor: Program,
  windows: List<Window> = [],
  labels: Map<JobId, Text> = Map(),
}

const quick = Work { length: 100, pace: 10us }
const slow = Work { length: 100, pace: 2ms }
const crawling = Work { length: 4000, pace: 5ms }
const faulty = Work { ..quick, fault: :stalls_at(40) }

fn main() {
  with Accelerator, Lab = Simulator.new() {
    var driver = Driver(patience: 10ms)
    compositor = driver.open_program()
    var desktop = Desktop { driver, compositor }
    desktop.open("game", time_limit: 100ms, offence_limit: OffenceLimit { count: 2, span: 1s })
    desktop.open("editor")
    desktop.frame("An ordinary frame", [quick, quick])
    desktop.frame("The editor takes 20 times the driver's patience", [quick, slow])
    desktop.frame("The game hangs", [faulty, quick])
    desktop.frame("The game draws again", [quick, quick])
    desktop.frame("The game would take 20 s, but its limit is 100 ms", [crawling, quick])
    desktop.frame("The game tries again", [quick, quick])
    desktop.draw_on_processor(desktop.windows[0])
    desktop.force_quit("player")
  }
}

fn Desktop.open(
  edit self,
  name: Str,
  time_limit: Duration? = none,
  offence_limit: OffenceLimit? = none,
) {
  program = @driver.open_program(time_limit, offence_limit)
  @windows.push(Window { name, program, pixels: @driver.add_buffer() })
}

// Each program draws its window, and the compositor copies each window to the screen.
fn Desktop.frame(edit self, title: Str, drawings: [Work]) {
  Console.print(title)
  for index, window in copy @windows {
    if @driver.is_shut_out(window.program) {
      say("{window.name} is shut out, so its window is skipped")
      continue
    }

    pixels = [window.pixels]
    @submit("draw {window.name}", window.program, :drawing, drawings[index], writes: pixels)
    @submit("show {window.name}", @compositor, :copying, quick, reads: pixels)
  }

  @run_until_idle()
}

// A program fills its spoiled window without the accelerator, and the compositor can show it again.
fn Desktop.draw_on_processor(edit self, window: Window) {
  Console.print("The {window.name} draws on the processor instead")
  if @driver.spoiled_by(window.pixels) is some(job) {
    say("{window.name}'s window is spoiled by {@labels[job]}")
  }

  // An earlier job, even another program's, may still be reading or writing the window.
  while @driver.is_in_use(window.pixels) { @poll() }
  if @driver.refill(window.pixels) { say("{window.name}'s window is refilled, which clears it") }
  @submit("show {window.name}", @compositor, :copying, quick, reads: [window.pixels])
  @run_until_idle()
}

// A program with no limits queues a minute's work, and its user gives up on it.
fn Desktop.force_quit(edit self, name: Str) {
  Console.print("The user forces a crawling {name} to quit")
  @open(name)
  program = @windows[@windows.size - 1].program
  for n in 1..=3 { @submit("draw {name} {n}", program, :drawing, crawling) }
  Lab.advance(1ms)
  @driver.shut_out(program)
  @run_until_idle()
}

fn Desktop.run_until_idle(edit self) {
  while @driver.unfinished() > 0 { @poll() }
}

fn Desktop.poll(edit self) {
  Lab.advance(1ms)
  if @driver.poll(Lab.now()) is some(recovery) { @print_recovery(recovery) }
  for program in @windows.map(window => window.program) + [@compositor] {
    while @driver.next_notice(program) is some(notice) {
      say("{@labels[notice.job]} {@describe_outcome(notice.outcome)}")
    }
  }
}

fn Desktop.submit(
  edit self,
  label: Str,
  program: Program,
  engine: Engine,
  work: Work,
  reads: [Buffer] = [],
  writes: [Buffer] = [],
) {
  id = @driver.submit(program, Job { engine, commands: Lab.load(work), reads, writes })
  @labels[id] = "'{label}'"
}

fn Desktop.print_recovery(self, recovery: Recovery) {
  for finding in recovery.findings {
    say("{finding.engine} engine: {@labels[finding.job]} {@describe_verdict(finding.verdict)}")
  }

  say("{recovery.remedy}: {recovery.lost} jobs lost, {recovery.kept} kept")
  for window in @windows {
    if recovery.shut_out.has(window.program) { say("{window.name} is shut out") }
  }
}

fn Desktop.describe_verdict(self, verdict: Verdict) -> Text {
  match verdict {
    :moving => "is moving"
    :waiting_for(job) => "is only waiting for {@labels[job]}"
    :job_hung => "is hung"
    :job_overran => "has overrun"
    :engine_frozen => "isn't being started"
  }
}

fn Desktop.describe_outcome(self, outcome: Outcome) -> Text {
  match outcome {
    :finished => "finished"
    :failed(:hung) => "failed: it hung"
    :failed(:overran) => "failed: it overran"
    :failed(:shut_out) => "failed: its program is shut out"
    :failed(:interrupted) => "failed: a chip reset cut it short"
    :failed(:input_lost(job)) => "failed: it needed {@labels[job]}"
    :failed(:device_lost) => "failed: the accelerator is gone"
  }
}

fn say(line: Str) {
  Console.print("{"{Lab.now().ms()}".pad_start(5)} ms  {line}")
}
