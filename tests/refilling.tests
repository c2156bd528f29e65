import ../device { Accelerator, Engine }
import ../simulator { Lab, Simulator, Work }
import ../unhang { Buffer, OffenceLimit, Program }
import ./rig {
  Rig, accelerator_calls, all_failed, all_finished, hang, shut_out_after, starts, usual_patience,
}

with Accelerator, Lab = Simulator.new()

// The game's job 1 writes the window and hangs, and the compositor's job 2 reads it.
fn Rig.spoil_window(edit self, compositor: Program, window: Buffer) {
  @submit(@game, :drawing, hang, writes: [window])
  @submit(compositor, :copying, reads: [window])
  @poll_steadily(1ms, 1s)
  expect Lab.now() == 22ms and @driver.spoiled_by(window) == 1
}

// Refills the window, and has the compositor's jobs 3 and 4 read it and update it in place.
fn Rig.bring_back(edit self, compositor: Program, window: Buffer) {
  expect @driver.refill(window)
  expect @driver.spoiled_by(window) is none
  @submit(compositor, :copying, reads: [window])
  @submit(compositor, :drawing, reads: [window], writes: [window])
  @poll_steadily(1ms, 1s)
  expect @notices(@game) == all_failed([1], :hung)
  expect @notices(compositor) == all_failed([2], :input_lost(1)) + all_finished([3, 4])
  expect starts() == [1, 3, 4]
  expect Accelerator.reset_engine.calls.size == 1 and Accelerator.reset_chip never called
}

test "a window can be read and updated once it's refilled, and be spoiled and refilled again" {
  var rig = Rig(usual_patience)
  compositor = rig.driver.open_program()
  window = rig.driver.add_buffer()
  rig.spoil_window(compositor, window)
  rig.bring_back(compositor, window)

  rig.submit(rig.game, :drawing, hang, writes: [window])
  rig.submit(compositor, :copying, reads: [window])
  rig.poll_steadily(1ms, 1s)
  expect rig.notices(rig.game) == all_failed([5], :hung)
  expect rig.notices(compositor) == all_failed([6], :input_lost(5))
  expect rig.driver.spoiled_by(window) == 5
  expect rig.driver.refill(window)
  expect not rig.driver.refill(window)
  expect rig.driver.spoiled_by(window) is none
}

test "other buffers that the same failure spoiled stay spoiled" {
  var rig = Rig(usual_patience)
  compositor = rig.driver.open_program()
  window = rig.driver.add_buffer()
  depth = rig.driver.add_buffer()
  screen = rig.driver.add_buffer()
  rig.submit(rig.game, :drawing, hang, writes: [window, depth])
  rig.submit(compositor, :copying, reads: [window], writes: [screen])
  rig.poll_steadily(1ms, 22ms)
  expect rig.notices(compositor) == all_failed([2], :input_lost(1))
  expect rig.driver.refill(window)
  expect rig.driver.spoiled_by(depth) == 1 and rig.driver.spoiled_by(screen) == 2

  engine = each(Engine.all)
  rig.submit(compositor, engine, reads: [window, depth])
  expect rig.notices(compositor) == all_failed([3], :input_lost(1))
  rig.submit(compositor, engine, reads: [screen])
  expect rig.notices(compositor) == all_failed([4], :input_lost(2))

  expect rig.driver.refill(screen)
  rig.submit(compositor, engine, reads: [window, screen], writes: [screen])
  rig.poll_steadily(1ms, 1s)
  expect rig.notices(compositor) == all_finished([5])
}

test "a shut-out game's window comes back, and the game doesn't" {
  var rig = Rig(usual_patience, game: shut_out_after(count: 1, span: 1s))
  compositor = rig.driver.open_program()
  window = rig.driver.add_buffer()
  rig.spoil_window(compositor, window)
  expect rig.driver.is_shut_out(rig.game)
  rig.bring_back(compositor, window)
  expect rig.driver.is_shut_out(rig.game)
  expect rig.submit(rig.game, :drawing) fails :shut_out
}

test "there's nothing to clear in a new buffer, or in one whose writer has finished" {
  var rig = Rig(usual_patience)
  blank = rig.driver.add_buffer()
  drawn = rig.driver.add_buffer()
  rig.submit(rig.game, :drawing, writes: [drawn])
  rig.poll_steadily(1ms, 1s)
  expect rig.notices(rig.game) == all_finished([1])
  expect not rig.driver.refill(blank) and not rig.driver.refill(drawn)

  rig.submit(rig.editor, :copying, reads: [blank, drawn])
  rig.poll_steadily(1ms, 1s)
  expect rig.notices(rig.editor) == all_finished([2])
}

test "a forgotten buffer is refused, whether or not it was spoiled" {
  var rig = Rig(usual_patience)
  window = rig.driver.add_buffer()
  if each(false, true) { rig.spoil_window(rig.editor, window) }
  rig.driver.forget_buffer(window)
  _ = rig.driver.add_buffer()
  expect rig.driver.refill(window) fails :buffer_forgotten
}

test "a refill doesn't touch the accelerator, or make anyone wait for a long job" {
  var rig = Rig(usual_patience)
  window = rig.driver.add_buffer()
  rig.submit(rig.editor, :copying, Work { length: 100_000 })
  rig.submit(rig.game, :drawing, hang, writes: [window])
  rig.poll_steadily(1ms, 22ms)
  calls = accelerator_calls()
  expect rig.driver.refill(window)
  expect accelerator_calls() == calls and Lab.now() == 22ms

  rig.submit(rig.game, :drawing, reads: [window])
  rig.poll_steadily(1ms, 23ms)
  expect rig.notices(rig.game) == all_failed([2], :hung) + all_finished([3])
  rig.poll_steadily(1ms, 1s)
  expect Lab.now() == 100ms and rig.notices(rig.editor) == all_finished([1])
  expect starts() == [2, 1, 3]
}

test "a refill works after a shutdown, and jobs are still refused" {
  var rig = Rig(usual_patience)
  window = rig.driver.add_buffer()
  rig.submit(rig.game, :drawing, Work { ..hang, cure: :incurable }, writes: [window])
  expect rig.poll_steadily(1ms, 1s).map(recovery => recovery.remedy) == [:shutdown]
  expect rig.driver.spoiled_by(window) == 1
  expect rig.driver.refill(window)
  expect rig.driver.spoiled_by(window) is none
  expect rig.submit(rig.editor, :copying, reads: [window]) fails :device_lost
}

const long = Work { length: 5000 }

test "a refill of a buffer that isn't spoiled leaves its unfinished writer to be waited for" {
  var rig = Rig(usual_patience)
  window = rig.driver.add_buffer()
  rig.submit(rig.game, :drawing, hang, writes: [window])
  expect not rig.driver.refill(window)
  rig.submit(rig.editor, :copying, reads: [window])
  rig.poll_steadily(1ms, 1s)
  expect rig.notices(rig.editor) == all_failed([2], :input_lost(1))
  expect rig.driver.spoiled_by(window) == 1
}

// The game's job 1 is still writing the window, which job 2 spoils as the game is shut out.
fn Rig.refill_under_running_job(edit self, engine: Engine, work: Work, window: Buffer) {
  @submit(@game, engine, work, writes: [window])
  @submit(@game, each(Engine.all), writes: [window])
  @poll_next(1ms)
  @driver.shut_out(@game)
  expect @driver.spoiled_by(window) == 2
  expect @driver.refill(window)
  expect @driver.spoiled_by(window) is none
}

test "a reader waits for an earlier job that's still writing the refilled buffer" {
  var rig = Rig(usual_patience)
  window = rig.driver.add_buffer()
  engine = each(Engine.all)
  rig.refill_under_running_job(engine, long, window)
  rig.submit(rig.editor, engine.other(), reads: [window])
  rig.poll_steadily(1ms, 4ms)
  expect starts() == [1]
  rig.poll_steadily(1ms, 1s)
  expect rig.notices(rig.editor) == all_finished([3])
  expect rig.driver.spoiled_by(window) is none
}

test "if that earlier job fails, it spoils the buffer again, and nothing runs on its output" {
  var rig = Rig(usual_patience)
  window = rig.driver.add_buffer()
  rig.refill_under_running_job(each(Engine.all), each(hang, Work { length: 900_000 }), window)
  rig.submit(rig.editor, each(Engine.all), reads: [window])
  rig.poll_steadily(1ms, 1s)
  expect rig.notices(rig.editor) == all_failed([3], :input_lost(1))
  expect starts() == [1] and rig.driver.spoiled_by(window) == 1

  expect rig.driver.refill(window)
  rig.submit(rig.editor, :copying, reads: [window])
  rig.poll_steadily(1ms, 1s)
  expect rig.notices(rig.editor) == all_finished([4])
}

test "an earlier writer that failed before the refill costs no job after it" {
  var rig = Rig(usual_patience)
  window = rig.driver.add_buffer()
  for engine in Engine.all { rig.submit(rig.game, engine, hang, writes: [window]) }
  rig.poll_steadily(1ms, 1s)
  expect rig.notices(rig.game) == all_failed([1, 2], :hung)
  expect rig.driver.refill(window)
  expect not rig.driver.refill(window)
  rig.submit(rig.editor, each(Engine.all), reads: [window])
  rig.poll_steadily(1ms, 1s)
  expect rig.notices(rig.editor) == all_finished([3])
}

test "a job that fails as it's submitted doesn't hide an earlier writer from a refill" {
  var rig = Rig(usual_patience)
  texture = rig.driver.add_buffer()
  window = rig.driver.add_buffer()
  rig.spoil_window(rig.game, texture)
  rig.submit(rig.game, :drawing, hang, writes: [window])
  rig.submit(rig.game, each(Engine.all), reads: [texture], writes: [window])
  expect rig.driver.spoiled_by(window) == 4
  expect rig.driver.refill(window)
  rig.submit(rig.editor, :copying, reads: [window])
  rig.poll_steadily(1ms, 1s)
  expect rig.notices(rig.editor) == all_failed([5], :input_lost(3))
}

test "a new writer still waits for a job that was reading the buffer before the refill" {
  var rig = Rig(usual_patience)
  window = rig.driver.add_buffer()
  rig.submit(rig.editor, :copying, long, reads: [window])
  rig.submit(rig.game, :drawing, writes: [window])
  rig.driver.shut_out(rig.game)
  expect rig.driver.refill(window)

  // Another reader has no need to wait.
  rig.submit(rig.editor, :drawing, reads: [window])
  rig.submit(rig.editor, :drawing, writes: [window])
  rig.poll_steadily(1ms, 4ms)
  expect rig.notices(rig.editor) == all_finished([3])
  rig.poll_steadily(1ms, 1s)
  expect rig.notices(rig.editor).sorted_by(((id, _)) => id) == all_finished([1, 4])
}
