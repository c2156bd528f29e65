import ../device { Accelerator, Engine }
import ../simulator { Lab, Simulator, Work }
import ../unhang { Outcome }
import ./rig { Glitch, Rig, hang, short_patience }

with Accelerator, Lab = Simulator.new()

test "if no reset works, every job still ends" {
  var rig = Rig()
  guilty = rig.submit(rig.game, :drawing, Work { ..hang, cure: :incurable })
  other = rig.submit(rig.editor, :copying, Work { length: 900 })
  expect rig.run_until_idle().map(recovery => recovery.remedy) == [:shutdown]
  expect rig.submit(rig.editor, :copying) fails :device_lost

  Lab.advance(1ms)
  expect rig.driver.poll(Lab.now()) is none
  expect not Lab.take_events().any(event => event is :completed(_, _))
  expect rig.notices(rig.game) == [(guilty, :failed(:hung))]
  expect rig.notices(rig.editor) == [(other, :failed(:device_lost))]
}

test "an impossible completed register finishes no job" {
  var rig = Rig()
  job = rig.submit(rig.game, :drawing)
  Accelerator.read.answer_next(each(2, 255, 257, 0xffff_ffff))
  expect rig.driver.poll(Lab.now())?.remedy == :shutdown
  expect rig.notices(rig.game) == [(job, :failed(:device_lost))]
}

test "whichever read gives an impossible completion, the driver shuts down and nothing more runs" {
  var rig = Rig()
  jobs = Engine.all.map(engine => rig.submit(rig.game, engine, Work { length: 900 }))
  for engine in Engine.all { rig.submit(rig.editor, engine) }

  // Each poll reads both engines. The second and fourth then take a look, and read them again.
  true_answers = each(0..12)
  with Accelerator = Glitch { register: :completed, bits: 0xffff_ffff, true_answers } {
    remedies = List.filled_by(4, _ => {
      Lab.advance(short_patience)
      rig.driver.poll(Lab.now())?.remedy
    })

    expect remedies.find(:shutdown) == [0, 1, 1, 2, 3, 3][true_answers / 2]
    expect remedies.count(remedy => remedy is not none) == 1
  }

  _ = Lab.take_events()
  Lab.advance(1ms)
  expect Lab.take_events() == []
  expect rig.notices(rig.game) == jobs.map(job => (job, Outcome.failed(:device_lost)))
  expect rig.submit(rig.game, :drawing) fails :device_lost
}

test "a shutdown spoils what was still to be written, and nothing else" {
  var rig = Rig()
  buffers = List.filled_by(4, _ => rig.driver.add_buffer())
  rig.submit(rig.editor, :copying, writes: [buffers[0]])
  running = rig.submit(rig.editor, :copying, Work { length: 900 }, writes: [buffers[1]])
  queued = rig.submit(rig.editor, :copying, writes: [buffers[2]])
  guilty = rig.submit(rig.game, :drawing, Work { ..hang, cure: :incurable }, writes: [buffers[3]])
  Lab.advance(10us)
  rig.driver.poll(Lab.now())
  if each(false, true) { Accelerator.read.answer_next(0xffff_ffff) }

  [recovery] = rig.run_until_idle() else panic("expected one recovery")
  expect recovery.remedy == :shutdown and recovery.lost == 3 and recovery.kept == 0
  expect buffers.map(buffer => rig.driver.spoiled_by(buffer)) == [none, running, queued, guilty]
}
