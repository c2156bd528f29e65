// Following a job from poll to poll mustn't blame a sound one, delay a finding or cost much.

import ../device { Accelerator, Engine }
import ../simulator { Lab, Simulator, Work }
import ./rig { Glitch, Rig, all_finished, hang, starts, usual_patience }

with Accelerator, Lab = Simulator.new()

fn position_reads(engine: Engine) -> Size {
  Accelerator.read.calls.count(
    call => call.args.engine == engine and call.args.register == :position
  )
}

test "long jobs all finish while the engine races with the driver" {
  set_time_limit(120s)
  with Accelerator, Lab = Simulator.new(access_time: 2us) {
    var rig = Rig(usual_patience)
    jobs = List.filled_by(200, n => rig.submit(rig.editor, :drawing, Work { length: 25_000 + n }))
    expect rig.poll_steadily(1ms, 6s).is_empty()
    expect rig.notices(rig.editor) == all_finished(jobs) and starts() == jobs
  }
}

test "the next job's position isn't held against a job that has just completed, or the reverse" {
  with Accelerator, Lab = Simulator.new(access_time: 2us) {
    var rig = Rig()
    engine = each(Engine.all)
    lengths = [each(300..450), 400, 400]
    jobs = lengths.map(length => rig.submit(rig.editor, engine, Work { length }))
    expect rig.run_until_idle().is_empty()
    expect rig.notices(rig.editor) == all_finished(jobs)
  }
}

test "a job that a chip reset starts again hasn't gone back" {
  var rig = Rig(usual_patience)
  long = rig.submit(rig.editor, :copying, Work { length: 100_000 })
  guilty = rig.submit(rig.game, :drawing, Work { ..hang, cure: :chip_reset })

  expect rig.poll_steadily(1ms, 1s).map(recovery => recovery.remedy) == [:chip_reset]
  expect rig.notices(rig.editor) == all_finished([long])
  expect starts() == [guilty, long, long]
  expect Lab.now() == 122ms  // All of it was run again, after the reset at 22 ms.
}

test "a loop on the other engine doesn't change when a stall is found" {
  var rig = Rig(usual_patience)
  (stalls_at, found) = each((0, 22ms), (11_000, 22ms), (11_001, 33ms), (22_000, 33ms))
  stalled = rig.submit(rig.editor, :copying, Work { length: 99_999, fault: :stalls_at(stalls_at) })
  lap = each(647, 1833, 10_999, 22_001, 30_000)
  rig.submit(rig.game, :drawing, Work { length: lap, fault: :loops_at(lap - 1) })

  rig.poll_steadily(1ms, found - 1ms)
  expect rig.notices(rig.editor) == []
  rig.poll_steadily(1ms, found)
  expect rig.notices(rig.editor) == [(stalled, :failed(:hung))]
}

test "a job that goes back once is hung, whichever poll sees that and however far it then gets" {
  var rig = Rig()
  guilty = rig.submit(rig.game, each(Engine.all), Work { length: 900 })
  relapse = Glitch { register: :position, bits: device.position_bits(0), true_answers: each(1..30) }
  with Accelerator = take relapse { rig.run_until_idle() }
  expect rig.notices(rig.game) == [(guilty, :failed(:hung))]
}

test "a long job costs one more read at each poll from its first look, and no more pauses" {
  var rig = Rig(usual_patience)
  rig.submit(rig.editor, :drawing, Work { length: 100_001 })
  rig.submit(rig.editor, :drawing, Work { length: 5000 })
  rig.poll_steadily(1ms, 1s)
  expect position_reads(:drawing) == 90 and position_reads(:copying) == 0  // From 11 to 100 ms.
  expect Accelerator.pause.calls.size == 9                                 // Every 11 ms.
}

test "short jobs aren't followed, and don't get the engines paused" {
  var rig = Rig(usual_patience)
  jobs = List.filled_by(1000, _ => rig.submit(rig.editor, :drawing, Work { length: 100 }))
  rig.poll_steadily(1ms, 1s)
  expect rig.notices(rig.editor) == all_finished(jobs)
  expect Accelerator.read.calls.all(call => call.args.register == :completed)
  expect Accelerator.pause never called
}
