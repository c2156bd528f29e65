import ../device { Accelerator, Engine }
import ../simulator { Lab, Simulator, Work }
import ./rig { Rig, all_finished }

with Accelerator, Lab = Simulator.new()

test "jobs that share a buffer overlap only if both just read it" {
  var rig = Rig()
  image = [rig.driver.add_buffer()]
  first_writes = each(false, true)
  second_writes = each(false, true)
  for (engine, writes) in [(Engine.copying, first_writes), (Engine.drawing, second_writes)] {
    if writes {
      rig.submit(rig.game, engine, Work { length: 5 }, writes: image)
    } else {
      rig.submit(rig.game, engine, Work { length: 5 }, reads: image)
    }
  }

  rig.run_until_idle()
  overlapped = Lab.take_events()[1] is :started(_, _)
  expect overlapped == not (first_writes or second_writes)
}

test "a job doesn't wait for the other engine because of a job on its own" {
  var rig = Rig()
  image = rig.driver.add_buffer()
  slow = rig.submit(rig.game, :copying, Work { length: 90 })
  draw = rig.submit(rig.game, :drawing, writes: [image])
  show = rig.submit(rig.game, :drawing, reads: [image])
  redraw = rig.submit(rig.game, :drawing, writes: [image])
  rig.run_until_idle()
  expect rig.notices(rig.game) == all_finished([draw, show, redraw, slow])
}

test "a job can wait for one that's several wraps away" {
  var rig = Rig()
  image = rig.driver.add_buffer()
  uploads = List.filled_by(700, _ => rig.submit(rig.game, :copying, writes: [image]))
  frame = rig.submit(rig.game, :drawing, reads: [image])
  rig.run_until_idle()
  expect rig.notices(rig.game) == all_finished(uploads + [frame])
  expect Lab.take_events().last_items(2) == [:started(:drawing, 700), :completed(:drawing, 700)]
}

test "a wait stays met however far the other engine runs ahead" {
  var rig = Rig()
  image = rig.driver.add_buffer()
  for _ in 0..each(0, 62, 63, 64) { rig.submit(rig.editor, :copying) }
  slow = rig.submit(rig.game, :drawing, Work { length: 600 })
  rig.submit(rig.editor, :copying, writes: [image])
  frame = rig.submit(rig.game, :drawing, reads: [image])
  for _ in 0..each(127, 128, 200, 255, 400) { rig.submit(rig.editor, :copying) }

  rig.run_until_idle()
  expect rig.notices(rig.game) == all_finished([slow, frame])
  expect Lab.now() == 610us  // Nothing was held up.
}

test "a job is never reported before one that it waited for" {
  var rig = Rig()
  image = rig.driver.add_buffer()
  jobs = List.filled_by(300, n => rig.submit(rig.game, Engine.all[n % 2], writes: [image]))
  rig.run_until_idle()
  expect rig.notices(rig.game) == all_finished(jobs)
}

test "a forgotten buffer is refused, and earlier jobs still wait for each other" {
  var rig = Rig()
  image = rig.driver.add_buffer()
  upload = rig.submit(rig.game, :copying, Work { length: 30 }, writes: [image])
  frame = rig.submit(rig.game, :drawing, reads: [image])
  rig.driver.forget_buffer(image)
  _ = rig.driver.add_buffer()
  expect rig.submit(rig.game, :drawing, reads: [image]) fails :buffer_forgotten
  expect rig.submit(rig.game, :drawing, writes: [image]) fails :buffer_forgotten
  expect rig.driver.spoiled_by(image) fails :buffer_forgotten

  rig.run_until_idle()
  expect rig.notices(rig.game) == all_finished([upload, frame])
}
