// The driver's own pauses mustn't get a sound job blamed, or let a faulty one off for long.

import ../device { Accelerator, Engine }
import ../simulator { Lab, Simulator, Work }
import ../unhang { OffenceLimit, Program }
import ./rig { Rig, all_failed, all_finished, resets }

with Accelerator, Lab = Simulator.new()

// An accelerator whose clock runs on for this long in each recovery that resets one engine.
type SlowRecovery { length: Duration }

SlowRecovery is Accelerator {
  fn reset_engine(self, engine: Engine) -> Bool {
    Lab.advance(@length)
    Accelerator.reset_engine(engine)
  }

  forward read, write_packet, ring_doorbell, pause, resume, reset_chip
}

// An accelerator whose clock runs on for this long in every pause.
type SlowPause { length: Duration }

SlowPause is Accelerator {
  fn resume(self) {
    Lab.advance(@length)
    Accelerator.resume()
  }

  forward read, write_packet, ring_doorbell, pause, reset_engine, reset_chip
}

fn Rig.shut_out_slowly(edit self, program: Program, length: Duration) {
  with Accelerator = SlowPause { length } { expect @driver.shut_out(program) is none }
}

// The editor is shut out at its first offence.
fn strict_rig() -> Rig {
  var rig = Rig(10ms)
  rig.editor = rig.driver.open_program(100ms, OffenceLimit { count: 1, span: 10s })
  rig
}

const stall = Work { length: 100, fault: :stalls_at(40) }

test "a long recovery from a game's hang doesn't use up the editor's time limit" {
  var rig = strict_rig()
  long = rig.submit(rig.editor, :copying, Work { length: 60_000 })
  guilty = rig.submit(rig.game, :drawing, stall)
  with Accelerator = SlowRecovery { length: 187ms } { rig.poll_steadily(1ms, 1s) }

  expect rig.notices(rig.game) == [(guilty, :failed(:hung))]
  expect rig.notices(rig.editor) == all_finished([long]) and Lab.now() == 247ms
  expect not rig.driver.is_shut_out(rig.editor)
}

test "a long call to shut a game out doesn't use up the editor's time limit" {
  var rig = strict_rig()
  long = rig.submit(rig.editor, :copying, Work { length: 90_000 })
  queued = List.filled_by(10, _ => rig.submit(rig.game, :copying, Work { length: 100 }))
  rig.poll_steadily(1ms, 30ms)
  rig.shut_out_slowly(rig.game, 178ms)
  rig.poll_steadily(1ms, 1s)

  expect rig.notices(rig.game) == all_failed(queued, :shut_out)
  expect rig.notices(rig.editor) == all_finished([long]) and Lab.now() == 268ms
  expect resets(Lab.take_events()) == [] and not rig.driver.is_shut_out(rig.editor)
}

test "a job that's too long still overruns after a long recovery" {
  var rig = strict_rig()
  endless = rig.submit(rig.editor, :copying, Work { length: 5_000_000 })
  rig.submit(rig.game, :drawing, stall)
  with Accelerator = SlowRecovery { length: 187ms } { rig.poll_steadily(1ms, 286ms) }
  expect rig.notices(rig.editor) == []

  rig.poll_steadily(1ms, 338ms)
  expect rig.notices(rig.editor) == [(endless, :failed(:overran))]
  expect rig.driver.is_shut_out(rig.editor)
}
