// The compiler lets a package print more of its own types than its users may, so test/importer.sh
// runs these tests again, in a program that has added the package.

import system { FakeLog, FakeStdout }
import ../device { Accelerator, Engine }
import ../simulator { Lab, Simulator, Work }
import ../unhang {
  Driver, Finding, JobId, Notice, OffenceLimit, Program, Recovery, Remedy, Verdict,
}
import ./rig { Rig, hang, shut_out_after, usual_patience }

with Accelerator, Lab = Simulator.new()

const one_offence = shut_out_after(count: 1, span: 10s)

// Returns the one line that a value prints as, which has to be the same in the log, the console and
// a text.
fn printed<T: Shown>(value: T) -> Text {
  var log = FakeLog.new(), stdout = FakeStdout.new()
  with Log = edit log, Console = edit stdout {
    Log.line("{value}")
    Console.print("{value}")
  }

  [line] = log.lines else panic("expected one line")
  expect not line.has('\n') and stdout.out.utf8_lossy() == "{line}\n" and "{value}" == line
  line
}

test "a hang's account prints, and so do its findings, its program and its notice" {
  var rig = Rig(usual_patience, game: one_offence)
  window = rig.driver.add_buffer()
  rig.submit(rig.game, :drawing, hang, writes: [window])
  rig.submit(rig.editor, :copying, reads: [window])
  [recovery] = rig.poll_steadily(1ms, 22ms) else panic("expected one recovery")
  expect Lab.now() == 22ms

  hung = `Finding { engine: drawing, job: 1, program: program 0, verdict: job_hung }`
  waiting = `Finding { engine: copying, job: 2, program: program 1, verdict: waiting_for(1) }`
  expect printed(recovery)
    == "Recovery \{ findings: [{hung}, {waiting}], "
      + `remedy: engine_reset, lost: 2, kept: 0, shut_out: [program 0] }`
  expect recovery.findings.map(finding => printed(finding)) == [hung, waiting]
  expect printed(recovery.findings) == "[{hung}, {waiting}]"

  notice = rig.driver.next_notice(rig.game) else panic("expected a notice")
  expect printed(rig.game) == "program 0"
  expect printed(notice) == `Notice { job: 1, outcome: failed(hung) }`

  compositor = rig.driver.open_program()
  expect printed(compositor) == "program 2"
  rig.driver.close_program(rig.game)
  successor = printed(rig.driver.open_program())
  expect [rig.game, rig.editor, compositor].all(program => printed(program) != successor)
}

test "an account shows both of the programs that it shut out" {
  var rig = Rig(usual_patience, game: one_offence, editor: one_offence)
  rig.submit(rig.game, :drawing, hang)
  rig.submit(rig.editor, :copying, hang)
  [recovery] = rig.poll_steadily(1ms, 22ms) else panic("expected one recovery")
  expect Lab.now() == 22ms
  expect printed(recovery)
    == `Recovery { findings: [`
      + `Finding { engine: drawing, job: 1, program: program 0, verdict: job_hung }, `
      + `Finding { engine: copying, job: 2, program: program 1, verdict: job_hung }], `
      + `remedy: engine_reset, lost: 2, kept: 0, shut_out: [program 0, program 1] }`
}

test "the accounts of an incurable freeze show each remedy in turn" {
  var rig = Rig(usual_patience)
  rig.submit(rig.game, :copying, Work { fault: :misses_start, cure: :incurable })

  frozen = `Finding { engine: copying, job: 1, program: program 0, verdict: engine_frozen }`
  steps = [
    (22ms, "remedy: engine_reset, lost: 0, kept: 1"),
    (44ms, "remedy: chip_reset, lost: 0, kept: 1"),
    (66ms, "remedy: shutdown, lost: 1, kept: 0"),
  ]

  for (time, outcome) in steps {
    expect rig.poll_steadily(1ms, time - 1ms).is_empty()
    recovery = rig.poll_next(1ms) else panic("expected a recovery")
    expect printed(recovery) == "Recovery \{ findings: [{frozen}], {outcome}, shut_out: [] \}"
  }
}

test "the account from a call of shut_out prints, though it has no findings" {
  var rig = Rig(usual_patience)
  rig.submit(rig.game, :drawing)
  Accelerator.read.answer_next(0xffff_ffff)
  recovery = rig.driver.shut_out(rig.game) else panic("expected a shutdown")
  expect printed(recovery)
    == `Recovery { findings: [], remedy: shutdown, lost: 1, kept: 0, shut_out: [] }`
}

// A Program can only come from a driver, so this is the rest of a finding.
data Suspect { job: JobId, verdict: Verdict, is_shut_out: Bool }

test "any account prints as one line that labels each of its parts" (
  suspects: [Suspect?; 2],
  remedy: Remedy,
  lost: Size,
  kept: Size,
  earlier_programs: u8,
) {
  var driver = Driver(usual_patience), recovery = Recovery { findings: [], remedy, lost, kept }
  for _ in 0..earlier_programs { driver.close_program(driver.open_program()) }
  for engine in Engine.all {
    Suspect { job, verdict, is_shut_out } = suspects[Int(engine)] else continue
    program = driver.open_program()
    finding = Finding { engine, job, program, verdict }
    recovery.findings.push(finding)
    if is_shut_out { recovery.shut_out.push(program) }

    parts = ["engine: {engine}", "job: {job}", "program: {printed(program)}", "verdict: {verdict}"]
    expect parts.all(part => printed(finding).contains(part))
  }

  findings = "[{recovery.findings.map(finding => printed(finding)).join(", ")}]"
  shut_out = "[{recovery.shut_out.map(program => printed(program)).join(", ")}]"
  expect printed(recovery.findings) == findings
  for part in [
    findings,
    "remedy: {remedy}",
    "lost: {lost}",
    "kept: {kept}",
    "shut_out: {shut_out}",
  ] {
    expect printed(recovery).contains(part)
  }
}

test "all else that the driver reports prints as one line too" (
  notice: Notice,
  verdict: Verdict,
  remedy: Remedy,
) {
  expect printed(notice)
    == "Notice \{ job: {printed(notice.job)}, outcome: {printed(notice.outcome)} \}"
  expect printed(verdict) == "{verdict}" and printed(remedy) == remedy.name
}

test "no two programs print alike, however they're opened and closed" (closes: List<u8>) {
  var driver = Driver(usual_patience), open = List<Program>(), names = Set<Text>()
  for choice in closes {
    for _ in 0..2 {
      program = driver.open_program()
      expect names.add("{program}")
      open.push(program)
    }

    driver.close_program(open.remove(Int(choice) % open.size))
  }
}
