import random
import ../device { Accelerator, Engine }
import ../simulator { Cure, Lab, Simulator, Work }
import ../unhang { Loss, Remedy }
import ./rig {
  Limits, Rig, accelerator_calls, all_failed, all_finished, drawn_patience, hang, starts,
  usual_patience,
}

with Accelerator, Lab = Simulator.new()

test "completed and running jobs finish, and the rest have failed when the call returns" {
  var rig = Rig(usual_patience)
  jobs = List.filled_by(100, _ => rig.submit(rig.game, :drawing, Work { length: 100 }))
  behind = rig.submit(rig.editor, :drawing)
  Lab.advance(250us)
  expect not rig.driver.is_shut_out(rig.game)
  expect rig.driver.shut_out(rig.game) is none
  expect rig.driver.is_shut_out(rig.game) and not rig.driver.is_shut_out(rig.editor)
  expect rig.notices(rig.game) == all_finished(jobs[..2]) + all_failed(jobs[3..], :shut_out)

  calls = accelerator_calls()
  rig.driver.shut_out(rig.game)
  expect accelerator_calls() == calls

  expect rig.poll_steadily(1ms, 1s).is_empty()
  expect rig.notices(rig.game) == all_finished([jobs[2]])
  expect rig.notices(rig.editor) == all_finished([behind])
  expect starts() == jobs[..3] + [behind]
  expect Accelerator.reset_engine never called and Accelerator.reset_chip never called
}

test "the call's pause doesn't get a job blamed whose commands each take the whole patience" {
  with Accelerator, Lab = Simulator.new(access_time: 2us) {
    var rig = Rig()
    long = rig.submit(rig.editor, :copying, Work { length: 20, pace: 100us })
    jobs = [long] + List.filled_by(60, _ => rig.submit(rig.editor, :copying))
    withdrawn = rig.submit(rig.game, :copying)

    // These are more polls than the long job lasts for.
    for _ in 0..each(0..200) {
      Lab.advance(10us)
      expect rig.driver.poll(Lab.now()) is none
    }

    if rig.driver.unfinished() < 62 { return }
    Lab.advance(each(0us, 9us))
    rig.driver.shut_out(rig.game)
    expect rig.notices(rig.game) == [(withdrawn, :failed(:shut_out))]
    expect rig.run_until_idle().is_empty()
    expect rig.notices(rig.editor) == all_finished(jobs) and starts() == jobs
  }
}

test "a running job gets one more patience, whatever is left of its time limit" {
  var rig = Rig(usual_patience, game: Limits { time: each(none, some(20ms), some(1s)) })
  guilty = rig.submit(rig.game, :drawing, Work { length: 1_000_000 })
  time = each(0..32) * 1ms + 500us
  rig.poll_steadily(1ms, time)
  Lab.advance(time - Lab.now())
  rig.driver.shut_out(rig.game)

  expect rig.poll_steadily(1ms, time + usual_patience).is_empty()
  rig.poll_steadily(1ms, time + 5 * usual_patience)
  expect rig.notices(rig.game) == [(guilty, :failed(:overran))]
}

test "a job that runs on overruns within five patiences, at any steady rate of polling" (
  seed: u32,
) {
  var rng = random.new(seed)
  for _ in 0..10 {
    with Accelerator, Lab = Simulator.new(access_time: rng.below(3) * 1us) {
      var rig = Rig(drawn_patience)
      engine = Engine.all[rng.below(2)]
      delay = 1 + rng.below(3000)
      rig.submit(rig.editor, engine, Work { length: delay })
      guilty = rig.submit(rig.game, engine, Work { length: 99_999 })
      if rng.below(2) == 0 {
        rig.submit(rig.editor, engine.other(), Work { length: 99_999 })
      }

      interval = (40 + rng.below(161)) * 1us
      while not starts().has(guilty) { rig.poll_next(interval) }
      for _ in 0..rng.below([1, 50][rng.below(2)]) { rig.poll_next(interval) }
      Lab.advance(rng.below(interval.micros()) * 1us)
      called = Lab.now()
      rig.driver.shut_out(rig.game)

      expect rig.poll_steadily(interval, Lab.now() + drawn_patience - 1us).is_empty()
      rig.poll_steadily(interval, called + 5 * drawn_patience)
      expect rig.notices(rig.game) == [(guilty, :failed(:overran))]
    }
  }
}

test "each call's pause puts off finding a hang or an overrun by two polls" {
  var rig = Rig(usual_patience, game: Limits { time: 10ms })
  (work, loss) = each((hang, Loss.hung), (Work { length: 99_999 }, Loss.overran))
  guilty = rig.submit(rig.game, :drawing, work)

  // With no calls, it would be found at 22 ms.
  for n in 1..=6 {
    rig.poll_steadily(1ms, n * 4ms + 1ms)
    intruder = rig.driver.open_program()
    rig.submit(intruder, :drawing)
    rig.driver.shut_out(intruder)
  }

  rig.poll_steadily(1ms, 34ms)
  expect rig.notices(rig.game) == [(guilty, :failed(loss))]
}

test "a withdrawn job is shut out whatever it reads, and spoils what it would have written" {
  var rig = Rig()
  buffers = List.filled_by(3, _ => rig.driver.add_buffer())
  slow = rig.submit(rig.editor, :drawing, Work { length: 50 }, writes: [buffers[0]])
  waiting = rig.submit(rig.game, :copying, reads: [buffers[0]], writes: [buffers[1]])
  reader = rig.submit(rig.editor, :drawing, reads: [buffers[1]], writes: [buffers[2]])
  own_reader = rig.submit(rig.game, :drawing, reads: buffers)
  last = rig.submit(rig.editor, :copying, reads: [buffers[0]])
  Lab.advance(10us)
  rig.driver.shut_out(rig.game)

  expect rig.notices(rig.game) == all_failed([waiting, own_reader], :shut_out)
  expect rig.notices(rig.editor) == [(reader, :failed(:input_lost(waiting)))]
  expect buffers.map(buffer => rig.driver.spoiled_by(buffer)) == [none, waiting, reader]
  expect rig.run_until_idle().is_empty() and starts() == [slow, last]
}

test "a job that a later chip reset cuts short is shut out, and isn't replayed or interrupted" {
  var rig = Rig(usual_patience)
  used = List.filled_by(each(0, 1), _ => rig.driver.add_buffer())  // It may work in place.
  guilty = rig.submit(rig.editor, :drawing, Work { ..hang, cure: :chip_reset })
  long = rig.submit(rig.game, :copying, Work { length: 99_999 }, reads: used, writes: used)
  rig.poll_steadily(1ms, 20ms)
  rig.driver.shut_out(rig.game)

  expect rig.poll_steadily(1ms, 1s).map(recovery => recovery.remedy) == [:chip_reset]
  expect rig.notices(rig.game) == [(long, :failed(:shut_out))]
  expect starts() == [guilty, long]
}

test "a job that's due to be replayed is shut out, though a look saw it running" {
  var rig = Rig(usual_patience)
  guilty = rig.submit(rig.editor, :drawing, Work { ..hang, cure: :chip_reset })
  long = rig.submit(rig.game, :copying, Work { length: 99_999 })
  rig.poll_steadily(1ms, 22ms)
  rig.driver.shut_out(rig.game)
  expect rig.notices(rig.game) == [(long, :failed(:shut_out))]
  Lab.advance(1ms)
  expect starts() == [guilty, long]
}

test "a closed program can be shut out" {
  var rig = Rig()
  jobs = List.filled_by(3, _ => rig.submit(rig.game, :drawing, Work { length: 20 }))
  behind = rig.submit(rig.editor, :drawing)
  rig.driver.close_program(rig.game)
  Lab.advance(each(1us, 20us))  // The call may find that its last job to start has completed.
  rig.driver.shut_out(rig.game)
  expect rig.driver.is_shut_out(rig.game) fails :program_closed
  expect rig.run_until_idle().is_empty() and starts() == [jobs[0], behind]

  // Nothing is left of it now, and the next program isn't taken for it.
  successor = rig.driver.open_program()
  calls = accelerator_calls()
  rig.driver.shut_out(rig.game)
  expect accelerator_calls() == calls and not rig.driver.is_shut_out(successor)
}

test "a shut-out program that's closed is refused as closed, even while its job still runs" {
  var rig = Rig(usual_patience)
  rig.submit(rig.game, :drawing, Work { length: 5000 })
  rig.poll_next(1ms)
  rig.driver.shut_out(rig.game)
  expect rig.submit(rig.game, :drawing) fails :shut_out

  rig.driver.close_program(rig.game)
  expect rig.driver.unfinished() == 1
  expect rig.submit(rig.game, :drawing) fails :program_closed
}

test "a program with no jobs is shut out without a pause, and its refusal has its rank" {
  var rig = Rig()
  forgotten = rig.driver.add_buffer()
  rig.driver.forget_buffer(forgotten)
  rig.submit(rig.editor, :drawing, Work { ..hang, cure: :incurable })
  rig.driver.shut_out(rig.game)
  expect Accelerator.pause never called
  expect rig.submit(rig.game, :drawing) fails :shut_out
  expect rig.submit(rig.game, :drawing, reads: [forgotten]) fails :shut_out

  if each(false, true) {
    rig.driver.close_program(rig.game)
    expect rig.submit(rig.game, :drawing) fails :program_closed
  }

  rig.run_until_idle()
  expect rig.submit(rig.game, :drawing) fails :device_lost
}

test "the call does nothing after a shutdown, and shuts nobody out if it causes one" {
  var rig = Rig()
  jobs = Engine.all.map(engine => rig.submit(rig.game, engine))
  Accelerator.read.answer_next(0xffff_ffff)
  expect rig.driver.shut_out(rig.game)?.remedy == :shutdown
  expect rig.notices(rig.game) == all_failed(jobs, :device_lost)

  calls = accelerator_calls()
  expect rig.driver.shut_out(rig.game) is none
  expect accelerator_calls() == calls and not rig.driver.is_shut_out(rig.game)
  Lab.advance(1ms)
  expect starts() == []
}

// Returns the remedies for an engine that froze at a job which has since been withdrawn.
fn remedies_after_freeze(cure: Cure, next: Work) -> List<Remedy> {
  with Accelerator, Lab = Simulator.new() {
    var rig = Rig()
    rig.submit(rig.game, :drawing, Work { fault: :misses_start, cure })
    behind = rig.submit(rig.editor, :drawing, next)
    Lab.advance(1us)
    rig.driver.shut_out(rig.game)
    remedies = rig.run_until_idle().map(recovery => recovery.remedy)
    expect starts() == if remedies.has(:shutdown) { [] } else { [behind] }
    remedies
  }
}

// A second freeze, before any job has started, looks just like a reset that didn't help.
test remedies_after_freeze {
  :engine_reset, Work {}                       => [:engine_reset]
  :chip_reset, Work {}                         => [:engine_reset, :chip_reset]
  :engine_reset, Work { fault: :misses_start } => [:engine_reset, :chip_reset]
  :chip_reset, Work { fault: :misses_start }   => [:engine_reset, :chip_reset, :shutdown]
}

test "the resets that were tried for a withdrawn job aren't held against the next" {
  var rig = Rig()
  rig.submit(rig.game, :drawing, Work { fault: :misses_start, cure: :chip_reset })
  behind = rig.submit(rig.editor, :drawing, Work { fault: :misses_start })
  while rig.poll_next(10us)?.remedy != :chip_reset {}
  rig.driver.shut_out(rig.game)
  expect rig.run_until_idle().map(recovery => recovery.remedy) == [:engine_reset]
  expect rig.notices(rig.editor) == all_finished([behind])
}
