import sim
import tasks
import ../device { Accelerator, Engine }
import ../simulator { Cure, Lab, Simulator, Work }
import ../unhang { OffenceLimit, Program }
import ./rig { Rig, all_failed, all_finished, hang, resets, starts }

with Accelerator, Lab = Simulator.new()

fn Rig.open_with(edit self, count: Int, span: Duration = 1s) -> Program {
  @driver.open_program(offence_limit: OffenceLimit { count, span })
}

test "the third hang shuts a program out, whether or not it's closed" {
  var rig = Rig(10ms)
  game = rig.open_with(count: 3)
  jobs = List.filled_by(16_000, _ => rig.submit(game, :drawing, hang))
  behind = rig.submit(rig.editor, :drawing)
  is_closed = each(false, true)
  if is_closed { rig.driver.close_program(game) }

  for n in 1..=3 {
    expect rig.poll_steadily(1ms, n * 22ms - 1ms).is_empty()
    expect rig.poll_next(1ms)?.shut_out == if n == 3 { [game] } else { [] }
    told = all_failed([jobs[n - 1]], :hung)
      + if n == 3 { all_failed(jobs[3..], :shut_out) } else { [] }
    expect rig.notices(game) == if is_closed { [] } else { told }
  }

  expect rig.notices(rig.editor) == []
  rig.poll_next(1ms)
  expect rig.notices(rig.editor) == all_finished([behind]) and Lab.now() == 67ms
  expect starts() == jobs[..3] + [behind]
  expect Accelerator.reset_engine.calls.size == 3 and Accelerator.reset_chip never called
  if not is_closed { expect rig.submit(game, :drawing) fails :shut_out }
}

test "an offence that's exactly a span old no longer counts" {
  var rig = Rig(10ms)
  game = rig.open_with(count: 2, span: 22ms)
  jobs = List.filled_by(3, _ => rig.submit(game, :drawing, hang))
  expect rig.poll_steadily(1ms, 1s).all(recovery => recovery.shut_out.is_empty())
  expect rig.notices(game) == all_failed(jobs, :hung) and not rig.driver.is_shut_out(game)
}

test "an offence that's any younger does" {
  var rig = Rig(10ms)
  game = rig.open_with(count: 2, span: each(22ms + 1us, 23ms))
  jobs = List.filled_by(3, _ => rig.submit(game, :drawing, hang))
  expect rig.poll_steadily(1ms, 1s).map(recovery => recovery.shut_out) == [[], [game]]
  expect rig.notices(game) == all_failed(jobs[..2], :hung) + all_failed(jobs[2..], :shut_out)
  expect rig.driver.is_shut_out(game) and Lab.now() == 44ms
}

test "the recovery fails the program's queued job and its reader, and spares its running job" {
  var rig = Rig(10ms)
  game = rig.open_with(count: 1)
  image = rig.driver.add_buffer()
  (length, cure) =
    each((25_000, Cure.engine_reset), (1_000_000, Cure.engine_reset), (1_000_000, Cure.chip_reset))

  stalled = rig.submit(game, :drawing, Work { ..hang, cure })
  running = rig.submit(game, :copying, Work { length })
  queued = rig.submit(game, :copying, writes: [image])
  reader = rig.submit(rig.editor, :drawing, reads: [image])
  last = rig.submit(rig.editor, :drawing)

  expect rig.poll_steadily(1ms, 21ms).is_empty()
  expect rig.poll_next(1ms)?.shut_out == [game]
  withdrawn = if cure == :chip_reset {
    all_failed([running, queued], :shut_out)
  } else {
    all_failed([queued], :shut_out)
  }

  expect rig.notices(game) == all_failed([stalled], :hung) + withdrawn
  expect rig.notices(rig.editor) == [(reader, :failed(:input_lost(queued)))]
  expect rig.driver.spoiled_by(image) == queued

  expect rig.poll_steadily(1ms, 31ms).is_empty()
  expect rig.poll_steadily(1ms, 72ms).all(recovery => recovery.shut_out.is_empty())
  expect rig.notices(rig.editor) == all_finished([last])
  events = Lab.take_events()
  expect events.count(event => event is :started(:copying, _)) == 1
  if cure == :chip_reset {
    expect rig.notices(game) == [] and resets(events) == [:chip_reset]
  } else if length == 25_000 {
    expect rig.notices(game) == all_finished([running])
    expect resets(events) == [:engine_reset(:drawing)]
  } else {
    expect rig.notices(game) == [(running, :failed(:overran))]
    expect resets(events) == [:engine_reset(:drawing), :engine_reset(:copying)]
  }
}

test "a job that reads the hung job's output is shut out all the same" {
  var rig = Rig()
  game = rig.open_with(count: 1)
  image = rig.driver.add_buffer()
  guilty = rig.submit(game, :drawing, hang, writes: [image])
  reader = rig.submit(game, each(Engine.all), reads: [image])
  rig.run_until_idle()
  expect rig.notices(game) == [(guilty, :failed(:hung)), (reader, :failed(:shut_out))]
}

test "an overrun is an offence" {
  var rig = Rig()
  game =
    rig.driver.open_program(time_limit: 1ms, offence_limit: OffenceLimit { count: 2, span: 1s })
  jobs = [hang, Work { length: 9999 }, Work {}].map(work => rig.submit(game, :drawing, work))
  rig.run_until_idle()
  expect rig.notices(game)
    == [(jobs[0], :failed(:hung)), (jobs[1], :failed(:overran)), (jobs[2], :failed(:shut_out))]
}

test "a frozen engine, an interruption, a lost input and another program's hang aren't offences" {
  var rig = Rig()
  editor = rig.open_with(count: 1)
  page = rig.driver.add_buffer()
  rig.submit(editor, :drawing, Work { fault: :misses_start })
  rig.run_until_idle()
  rig.submit(rig.game, :drawing, Work { ..hang, cure: :chip_reset })
  scroll = rig.submit(editor, :copying, Work { length: 900 }, [page], [page])
  rig.submit(editor, :copying, reads: [page])
  rig.run_until_idle()
  expect rig.notices(editor).map(((_, outcome)) => outcome)
    == [:finished, :failed(:interrupted), :failed(:input_lost(scroll))]
  expect not rig.driver.is_shut_out(editor)
}

test "two hangs in one recovery are two offences, and name their program once" {
  var rig = Rig()
  count = each(1, 2, 3)
  game = rig.open_with(count)
  jobs = Engine.all.map(engine => rig.submit(game, engine, hang))
  [recovery] = rig.run_until_idle() else panic("expected one recovery")
  expect recovery.shut_out == if count <= 2 { [game] } else { [] }
  expect rig.notices(game) == all_failed(jobs, :hung)
}

test "one recovery can shut out two programs" {
  var rig = Rig()
  games = Engine.all.map(_ => rig.open_with(count: 1))
  for engine in Engine.all { rig.submit(games[Int(engine)], engine, hang) }
  expect rig.run_until_idle().map(recovery => recovery.shut_out) == [games]
}

test "a recovery that ends in a shutdown shuts nobody out" {
  var rig = Rig()
  game = rig.open_with(count: 1)
  guilty = rig.submit(game, :drawing, Work { ..hang, cure: :incurable })
  behind = rig.submit(game, :drawing)
  expect rig.run_until_idle().map(recovery => (recovery.remedy, recovery.shut_out))
    == [(:shutdown, [])]
  expect rig.notices(game) == [(guilty, :failed(:hung)), (behind, :failed(:device_lost))]
  expect not rig.driver.is_shut_out(game)
}

test "each value of a limit has to be above zero" {
  sim.allow_panics(1)
  (time_limit, count, span) = each((0s, 1, 1us), (1us, 0, 1us), (1us, 1, 0s), (-1s, -1, -1s))
  expect tasks.isolated(() => {
    var rig = Rig()
    _ = rig.driver.open_program(time_limit, OffenceLimit { count, span })
  }) fails tasks.StopReport { .. }
}
