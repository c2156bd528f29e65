import system { FakeLog }
import ../device { Accelerator }
import ../simulator { Lab, Simulator }
import ../unhang { Driver, OffenceLimit, Program }
import ./rig { Rig, hang }

with Accelerator, Lab = Simulator.new()

test "an account prints as one line, with all of its parts" {
  var rig = Rig(10ms)
  game = rig.driver.open_program(offence_limit: OffenceLimit { count: 1, span: 10s })
  compositor = rig.driver.open_program()
  window = rig.driver.add_buffer()
  rig.submit(game, :drawing, hang, writes: [window])
  rig.submit(compositor, :copying, reads: [window])
  [recovery] = rig.poll_steadily(1ms, 22ms) else panic("expected one recovery")

  line = "Recovery \{ findings: ["
    + "Finding \{ engine: drawing, job: 1, program: {game}, verdict: job_hung \}, "
    + "Finding \{ engine: copying, job: 2, program: {compositor}, verdict: waiting_for(1) \}"
    + "], remedy: engine_reset, lost: 2, kept: 0, shut_out: [{game}] \}"
  expect "{recovery}" == line and "{game}" == "program 2"
  with Log = FakeLog.new() {
    Log.line("{recovery}")
    Log.line("{game}")
    expect Log.lines == [line, "{game}"]
  }

  rig.driver.close_program(game)
  successor = "{rig.driver.open_program()}"
  expect successor != "{game}" and successor != "{compositor}"
}

test "no two programs print alike, however they're opened and closed" (closes: List<u8>) {
  var driver = Driver(10ms), open = List<Program>(), names = Set<Text>()
  for choice in closes {
    for _ in 0..2 {
      program = driver.open_program()
      expect names.add("{program}")
      open.push(program)
    }

    driver.close_program(open.remove(Int(choice) % open.size))
  }
}
