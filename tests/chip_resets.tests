import ../device { Accelerator }
import ../simulator { Lab, Simulator, Work }
import ./rig { Rig, all_finished, hang, starts, usual_patience }

with Accelerator, Lab = Simulator.new()

const bad_hang = Work { ..hang, cure: :chip_reset }

test "a chip reset replays the job that it cuts short" {
  var rig = Rig()
  image = rig.driver.add_buffer()
  guilty = rig.submit(rig.game, :drawing, bad_hang)
  upload = rig.submit(rig.editor, :copying, Work { length: 900 }, writes: [image, image])
  show = rig.submit(rig.editor, :drawing, reads: [image])

  expect rig.run_until_idle().map(recovery => recovery.remedy) == [:chip_reset]
  expect rig.notices(rig.editor) == all_finished([upload, show])
  expect starts() == [guilty, upload, upload, show]
}

test "a job is replayed after each of several chip resets, and gets one notice" {
  var rig = Rig(usual_patience)
  long = rig.submit(rig.editor, :copying, Work { length: 25_000 })
  stalls = List.filled_by(3, _ => rig.submit(rig.game, :drawing, bad_hang))
  for index, time in [22ms, 44ms, 66ms] {
    expect rig.poll_steadily(1ms, time - 1ms).is_empty()
    expect rig.poll_next(1ms)?.remedy == :chip_reset
    expect rig.notices(rig.game) == [(stalls[index], :failed(:hung))]
  }

  expect rig.poll_steadily(1ms, 1s).is_empty() and Lab.now() == 91ms
  expect rig.notices(rig.editor) == all_finished([long])
  expect starts().count(job => job == long) == 4
}

test "a job that has half overwritten its own input isn't replayed" {
  var rig = Rig()
  page = rig.driver.add_buffer()
  guilty = rig.submit(rig.game, :drawing, bad_hang)
  scroll = rig.submit(rig.editor, :copying, Work { length: 900 }, [page], [page])
  if each(false, true) { rig.run_until_idle() }  // It's the same if the reader comes afterward.
  show = rig.submit(rig.editor, :drawing, reads: [page])

  rig.run_until_idle()
  expect rig.notices(rig.editor)
    == [(scroll, :failed(:interrupted)), (show, :failed(:input_lost(scroll)))]
  expect starts() == [guilty, scroll]
  expect rig.driver.spoiled_by(page) == scroll
}

test "a job that works in place isn't replayed, even if it was cut short in its first command" {
  var rig = Rig()
  page = rig.driver.add_buffer()
  guilty = rig.submit(rig.game, :drawing, bad_hang)
  earlier = rig.submit(rig.game, :copying, Work { length: 200 })
  scroll = rig.submit(rig.editor, :copying, Work { pace: 50us }, [page], [page])
  rig.run_until_idle()
  expect rig.notices(rig.editor) == [(scroll, :failed(:interrupted))]
  expect starts() == [guilty, earlier, scroll]
}

test "a job that works in place is kept if it hadn't started" {
  var rig = Rig()
  page = rig.driver.add_buffer()
  rig.submit(rig.game, :drawing, bad_hang, reads: [page])
  rig.submit(rig.game, :copying, Work { length: 150 })  // The first look sees this running.

  // With enough of these, the scroll isn't in its ring, and the second look doesn't see it.
  for _ in 0..each(0, 100) { rig.submit(rig.game, :drawing, reads: [page]) }
  scroll = rig.submit(rig.editor, :copying, reads: [page], writes: [page])
  rig.run_until_idle()
  expect rig.notices(rig.editor) == all_finished([scroll])
}

test "an engine reset that doesn't help is followed by a chip reset" {
  var rig = Rig()
  job = rig.submit(rig.game, :drawing, Work { fault: :misses_start, cure: :chip_reset })
  expect rig.run_until_idle().map(recovery => recovery.remedy) == [:engine_reset, :chip_reset]
  expect rig.notices(rig.game) == all_finished([job])

  // The next freeze starts from the mildest remedy again.
  rig.submit(rig.game, :drawing, Work { fault: :misses_start })
  expect rig.run_until_idle().map(recovery => recovery.remedy) == [:engine_reset]
}

test "an engine that stays frozen is given up on, and its job isn't blamed" {
  var rig = Rig()
  job = rig.submit(rig.game, :copying, Work { fault: :misses_start, cure: :incurable })
  remedies = rig.run_until_idle().map(recovery => recovery.remedy)
  expect remedies == [:engine_reset, :chip_reset, :shutdown]
  expect rig.notices(rig.game) == [(job, :failed(:device_lost))]
}

// An accelerator that doesn't hear its doorbells until an engine has been reset.
type Deaf { is_cured: Bool = false }

Deaf is Accelerator {
  fn ring_doorbell(self, engine: device.Engine, last: device.Sequence) {
    if @is_cured { Accelerator.ring_doorbell(engine, last) }
  }

  fn reset_engine(edit self, engine: device.Engine) -> Bool {
    @is_cured = true
    Accelerator.reset_engine(engine)
  }

  forward read, write_packet, pause, resume, reset_chip
}

test "a reset that got a job started has worked, even if the job then hangs" {
  var rig = Rig()
  with Accelerator = Deaf {} {
    job = rig.submit(rig.game, :drawing, hang)
    expect rig.run_until_idle().map(recovery => recovery.remedy) == [:engine_reset, :engine_reset]
    expect rig.notices(rig.game) == [(job, :failed(:hung))]
  }
}
