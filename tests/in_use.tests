import ../device { Accelerator, Engine }
import ../simulator { Lab, Simulator, Work }
import ../unhang { Buffer }
import ./rig { Rig, accelerator_calls, all_failed, all_finished, hang, usual_patience }

with Accelerator, Lab = Simulator.new()

// The editor's job 1 is reading the window, which the game's job 2 spoils as it's shut out at 1 ms.
fn Rig.spoil_under_reader(edit self, work: Work, window: Buffer) {
  @submit(@editor, :copying, work, reads: [window])
  @submit(@game, :drawing, writes: [window])
  @poll_next(1ms)
  expect @driver.is_in_use(window)
  @driver.shut_out(@game)
  expect @driver.spoiled_by(window) == 2
}

test "a spoiled window is in use until another program's earlier reader has ended" {
  var rig = Rig(usual_patience)
  window = rig.driver.add_buffer()
  unnamed = rig.driver.add_buffer()
  rig.spoil_under_reader(Work { length: 30_000 }, window)
  while Lab.now() < 30ms {
    expect rig.driver.is_in_use(window) and not rig.driver.is_in_use(unnamed)
    rig.poll_next(1ms)
  }

  expect not rig.driver.is_in_use(window)
  expect rig.driver.refill(window)
}

test "no buffer is in use after a shutdown" {
  var rig = Rig(usual_patience)
  window = rig.driver.add_buffer()
  rig.spoil_under_reader(Work { ..hang, cure: :incurable }, window)
  expect rig.poll_steadily(1ms, 1s).map(recovery => recovery.remedy) == [:shutdown]
  expect not rig.driver.is_in_use(window)
}

test "asking about a forgotten buffer is refused, even if a job still uses it" {
  var rig = Rig()
  window = rig.driver.add_buffer()
  if each(false, true) { rig.submit(rig.game, :drawing, writes: [window]) }
  rig.driver.forget_buffer(window)
  _ = rig.driver.add_buffer()
  expect rig.driver.is_in_use(window) fails :buffer_forgotten
}

test "a closed program's job keeps a buffer in use from its submission, and later jobs don't" {
  var rig = Rig(usual_patience)
  image = [rig.driver.add_buffer()]
  engine = each(Engine.all)
  (reads, writes) = each((image[..], image[..0]), (image[..0], image[..]))
  for _ in 0..each(0, 300) { rig.submit(rig.editor, engine) }  // It may not be in the ring yet.
  rig.submit(rig.game, engine, Work { length: 2000 }, reads, writes)
  rig.driver.close_program(rig.game)
  for each_engine in Engine.all { rig.submit(rig.editor, each_engine, Work { length: 50_000 }) }

  calls = accelerator_calls()
  expect rig.driver.is_in_use(image[0]) and accelerator_calls() == calls
  rig.poll_steadily(1ms, 10ms)
  expect not rig.driver.is_in_use(image[0]) and rig.driver.unfinished() == 2
}

test "a buffer's earlier user still counts once a later one has failed or been refilled over" {
  var rig = Rig(usual_patience)
  window = rig.driver.add_buffer()
  rig.submit(rig.game, each(Engine.all), Work { length: 5000 }, writes: [window])
  rig.submit(rig.game, each(Engine.all), writes: [window])
  rig.poll_next(1ms)
  rig.driver.shut_out(rig.game)
  expect rig.driver.is_in_use(window) and rig.driver.refill(window)
  rig.poll_steadily(1ms, 4ms)
  expect rig.driver.is_in_use(window)
  rig.poll_next(1ms)
  expect not rig.driver.is_in_use(window)
  expect rig.notices(rig.game) == all_failed([2], :shut_out) + all_finished([1])
}

test "a job that a chip reset starts again keeps its buffer in use" {
  var rig = Rig(usual_patience)
  image = rig.driver.add_buffer()
  rig.submit(rig.editor, :copying, Work { length: 30_000 }, reads: [image])
  rig.submit(rig.game, :drawing, Work { ..hang, cure: :chip_reset })
  while Lab.now() < 52ms {
    expect rig.driver.is_in_use(image)
    rig.poll_next(1ms)
  }

  expect not rig.driver.is_in_use(image)
}

test "a failed job keeps its buffer in use until the job that was ahead of it has ended" {
  var rig = Rig(usual_patience)
  window = rig.driver.add_buffer()
  ahead = rig.submit(rig.editor, :drawing, Work { length: 30_000 })
  withdrawn = rig.submit(rig.game, :drawing, writes: [window])
  rig.poll_next(1ms)
  rig.driver.shut_out(rig.game)
  expect rig.notices(rig.game) == all_failed([withdrawn], :shut_out)
  while Lab.now() < 30ms {
    expect rig.driver.is_in_use(window) and rig.notices(rig.editor) == []
    rig.poll_next(1ms)
  }

  expect not rig.driver.is_in_use(window) and rig.notices(rig.editor) == all_finished([ahead])
}
