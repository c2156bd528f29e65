import sim
import tasks
import ../device { Accelerator, Engine }
import ../simulator { Cure, Lab, Simulator, Work }
import ../unhang { OffenceLimit, Program }
import ./rig {
  Limits, Rig, all_failed, all_finished, hang, resets, shut_out_after, starts, usual_patience,
}

with Accelerator, Lab = Simulator.new()

test "the third hang shuts a program out, whether or not it's closed" {
  var rig = Rig(usual_patience, game: shut_out_after(count: 3))
  jobs = List.filled_by(16_000, _ => rig.submit(rig.game, :drawing, hang))
  behind = rig.submit(rig.editor, :drawing)
  is_closed = each(false, true)
  if is_closed { rig.driver.close_program(rig.game) }

  for n in 1..=3 {
    expect rig.poll_steadily(1ms, n * 22ms - 1ms).is_empty()
    expect rig.poll_next(1ms)?.shut_out == if n == 3 { [rig.game] } else { [] }
    told = all_failed([jobs[n - 1]], :hung)
      + if n == 3 { all_failed(jobs[3..], :shut_out) } else { [] }
    expect rig.notices(rig.game) == if is_closed { [] } else { told }
  }

  expect rig.notices(rig.editor) == []
  rig.poll_next(1ms)
  expect rig.notices(rig.editor) == all_finished([behind]) and Lab.now() == 67ms
  expect starts() == jobs[..3] + [behind]
  expect Accelerator.reset_engine.calls.size == 3 and Accelerator.reset_chip never called
  if not is_closed { expect rig.submit(rig.game, :drawing) fails :shut_out }
}

test "an offence that's exactly a span old no longer counts" {
  var rig = Rig(usual_patience, game: shut_out_after(count: 2, span: 22ms))
  jobs = List.filled_by(3, _ => rig.submit(rig.game, :drawing, hang))
  expect rig.poll_steadily(1ms, 1s).all(recovery => recovery.shut_out.is_empty())
  expect rig.notices(rig.game) == all_failed(jobs, :hung) and not rig.driver.is_shut_out(rig.game)
}

test "an offence that's any younger does" {
  var rig = Rig(usual_patience, game: shut_out_after(count: 2, span: each(22ms + 1us, 23ms)))
  jobs = List.filled_by(3, _ => rig.submit(rig.game, :drawing, hang))
  expect rig.poll_steadily(1ms, 1s).map(recovery => recovery.shut_out) == [[], [rig.game]]
  expect rig.notices(rig.game) == all_failed(jobs[..2], :hung) + all_failed(jobs[2..], :shut_out)
  expect rig.driver.is_shut_out(rig.game) and Lab.now() == 44ms
}

test "the recovery fails the program's queued job and its reader, and spares its running job" {
  var rig = Rig(usual_patience, game: shut_out_after(count: 1))
  image = rig.driver.add_buffer()
  (length, cure) =
    each((25_000, Cure.engine_reset), (1_000_000, Cure.engine_reset), (1_000_000, Cure.chip_reset))

  stalled = rig.submit(rig.game, :drawing, Work { ..hang, cure })
  running = rig.submit(rig.game, :copying, Work { length })
  queued = rig.submit(rig.game, :copying, writes: [image])
  reader = rig.submit(rig.editor, :drawing, reads: [image])
  last = rig.submit(rig.editor, :drawing)

  expect rig.poll_steadily(1ms, 21ms).is_empty()
  expect rig.poll_next(1ms)?.shut_out == [rig.game]
  withdrawn = if cure == :chip_reset {
    all_failed([running, queued], :shut_out)
  } else {
    all_failed([queued], :shut_out)
  }

  expect rig.notices(rig.game) == all_failed([stalled], :hung) + withdrawn
  expect rig.notices(rig.editor) == [(reader, :failed(:input_lost(queued)))]
  expect rig.driver.spoiled_by(image) == queued

  expect rig.poll_steadily(1ms, 31ms).is_empty()
  expect rig.poll_steadily(1ms, 72ms).all(recovery => recovery.shut_out.is_empty())
  expect rig.notices(rig.editor) == all_finished([last])
  events = Lab.take_events()
  expect events.count(event => event is :started(:copying, _)) == 1
  if cure == :chip_reset {
    expect rig.notices(rig.game) == [] and resets(events) == [:chip_reset]
  } else if length == 25_000 {
    expect rig.notices(rig.game) == all_finished([running])
    expect resets(events) == [:engine_reset(:drawing)]
  } else {
    expect rig.notices(rig.game) == [(running, :failed(:overran))]
    expect resets(events) == [:engine_reset(:drawing), :engine_reset(:copying)]
  }
}

test "a job that reads the hung job's output is shut out all the same" {
  var rig = Rig(game: shut_out_after(count: 1))
  image = rig.driver.add_buffer()
  guilty = rig.submit(rig.game, :drawing, hang, writes: [image])
  reader = rig.submit(rig.game, each(Engine.all), reads: [image])
  rig.run_until_idle()
  expect rig.notices(rig.game) == [(guilty, :failed(:hung)), (reader, :failed(:shut_out))]
}

test "an overrun is an offence" {
  var rig = Rig(game: Limits { time: 1ms, offences: OffenceLimit { count: 2, span: 1s } })
  jobs = [hang, Work { length: 9999 }, Work {}].map(work => rig.submit(rig.game, :drawing, work))
  rig.run_until_idle()
  expect rig.notices(rig.game)
    == [(jobs[0], :failed(:hung)), (jobs[1], :failed(:overran)), (jobs[2], :failed(:shut_out))]
}

test "a frozen engine, an interruption, a lost input and another program's hang aren't offences" {
  var rig = Rig(editor: shut_out_after(count: 1))
  page = rig.driver.add_buffer()
  rig.submit(rig.editor, :drawing, Work { fault: :misses_start })
  rig.run_until_idle()
  rig.submit(rig.game, :drawing, Work { ..hang, cure: :chip_reset })
  scroll = rig.submit(rig.editor, :copying, Work { length: 900 }, [page], [page])
  rig.submit(rig.editor, :copying, reads: [page])
  rig.run_until_idle()
  expect rig.notices(rig.editor).map(((_, outcome)) => outcome)
    == [:finished, :failed(:interrupted), :failed(:input_lost(scroll))]
  expect not rig.driver.is_shut_out(rig.editor)
}

test "two hangs in one recovery are two offences, and name their program once" {
  count = each(1, 2, 3)
  var rig = Rig(game: shut_out_after(count))
  jobs = Engine.all.map(engine => rig.submit(rig.game, engine, hang))
  [recovery] = rig.run_until_idle() else panic("expected one recovery")
  expect recovery.shut_out == if count <= 2 { [rig.game] } else { [] }
  expect rig.notices(rig.game) == all_failed(jobs, :hung)
}

test "one recovery can shut out two programs" {
  var rig = Rig(game: shut_out_after(count: 1), editor: shut_out_after(count: 1))
  programs = [rig.game, rig.editor]
  for engine in Engine.all { rig.submit(programs[Int(engine)], engine, hang) }
  expect rig.run_until_idle().map(recovery => recovery.shut_out) == [programs]
}

test "a recovery that ends in a shutdown shuts nobody out" {
  var rig = Rig(game: shut_out_after(count: 1))
  guilty = rig.submit(rig.game, :drawing, Work { ..hang, cure: :incurable })
  behind = rig.submit(rig.game, :drawing)
  expect rig.run_until_idle().map(recovery => (recovery.remedy, recovery.shut_out))
    == [(:shutdown, [])]
  expect rig.notices(rig.game) == [(guilty, :failed(:hung)), (behind, :failed(:device_lost))]
  expect not rig.driver.is_shut_out(rig.game)
}

test "each value of a limit has to be above zero" {
  sim.allow_panics(1)
  (time_limit, count, span) = each((0s, 1, 1us), (1us, 0, 1us), (1us, 1, 0s), (-1s, -1, -1s))
  expect tasks.isolated(() => {
    var rig = Rig()
    _ = rig.driver.open_program(time_limit, OffenceLimit { count, span })
  }) fails tasks.StopReport { .. }
}
