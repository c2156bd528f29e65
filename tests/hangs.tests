import ../device { Accelerator, Engine }
import ../simulator { Fault, Lab, Simulator, Work }
import ./rig { Rig, all_finished, hang, short_patience, starts, usual_patience }

with Accelerator, Lab = Simulator.new()

test "a slow job is left alone, and so is the job that waits for it" {
  var rig = Rig()
  image = rig.driver.add_buffer()
  engine = each(Engine.all)
  slow = rig.submit(rig.game, engine, Work { length: 50, pace: short_patience }, writes: [image])
  waiter = rig.submit(rig.game, engine.other(), reads: [image])
  expect rig.run_until_idle().is_empty()
  expect rig.notices(rig.game) == all_finished([slow, waiter])
}

test "a job whose commands each take the whole patience is left alone, however often it's polled" {
  var rig = Rig()
  slow = rig.submit(rig.game, :drawing, Work { length: 3, pace: short_patience })

  // The time of the first poll decides how far into a command each look comes.
  Lab.advance(each(0..=short_patience.micros()) * 1us)
  while Lab.now() < 3 * short_patience {
    for _ in 0..2 { expect rig.driver.poll(Lab.now()) is none }
    Lab.advance(1us)
  }

  expect rig.notices(rig.game) == []
  for _ in 0..2 { expect rig.driver.poll(Lab.now()) is none }
  expect rig.notices(rig.game) == all_finished([slow])
  expect Lab.take_events() == [:started(:drawing, 0), :completed(:drawing, 0)]
}

test "while jobs keep completing, only the completed register is read" {
  var rig = Rig()
  for _ in 0..100 { rig.submit(rig.game, :drawing, Work { length: 40 }) }
  rig.run_until_idle()
  expect Accelerator.read.calls.all(call => call.args.register == :completed)
  expect Accelerator.pause never called
}

test "a hung job is failed, and the jobs behind it run in order" {
  var rig = Rig()
  engine = each(Engine.all)
  fault = each(Fault.stalls_at(0), Fault.stalls_at(4), Fault.loops_at(6))
  before = List.filled_by(each(0, 254, 255), _ => rig.submit(rig.editor, engine))
  guilty = rig.submit(rig.game, engine, Work { length: 9, fault })
  behind = List.filled_by(100, _ => rig.submit(rig.editor, engine))

  [recovery] = rig.run_until_idle() else panic("expected one recovery")
  expect recovery.remedy == :engine_reset and recovery.lost == 1 and recovery.kept == 100
  expect rig.notices(rig.game) == [(guilty, :failed(:hung))]
  expect rig.notices(rig.editor) == all_finished(before + behind)
  expect starts() == before + [guilty] + behind
}

test "a stall is found within three patiences" {
  var rig = Rig()
  stall_time = each(0..12) * 10
  rig.submit(rig.game, :drawing, Work { length: stall_time })
  rig.submit(rig.game, :drawing, hang)
  rig.run_until_idle()
  expect short_patience <= Lab.now() - stall_time * 1us <= 3 * short_patience + 20us
}

test "a stall is found as soon, on either engine, while more jobs keep coming" {
  var rig = Rig()
  engine = each(Engine.all)
  guilty = rig.submit(rig.game, engine, hang)
  while Lab.now() < 3 * short_patience + 20us {
    rig.submit(rig.editor, engine)
    rig.submit(rig.editor, engine.other())
    Lab.advance(10us)
    rig.driver.poll(Lab.now())
  }

  expect rig.notices(rig.game) == [(guilty, :failed(:hung))]
}

test "the waiting job isn't blamed, and its engine isn't reset" {
  var rig = Rig()
  image = rig.driver.add_buffer()
  guilty = rig.submit(rig.game, :copying, hang, reads: [image])
  waiter = rig.submit(rig.editor, :drawing, writes: [image])

  [recovery] = rig.run_until_idle() else panic("expected one recovery")
  expect recovery.findings.map(finding => (finding.job, finding.program, finding.verdict))
    == [(waiter, rig.editor, :waiting_for(guilty)), (guilty, rig.game, :job_hung)]
  expect Accelerator.reset_engine(engine: :drawing) never called
  expect rig.notices(rig.editor) == all_finished([waiter])
}

test "a finding names the job that's waited for, even if that's behind the hung one" {
  var rig = Rig()
  image = rig.driver.add_buffer()
  rig.submit(rig.game, :copying, hang)
  upload = rig.submit(rig.editor, :copying, writes: [image])
  rig.submit(rig.editor, :copying)
  rig.submit(rig.editor, :drawing, reads: [image])

  [recovery] = rig.run_until_idle() else panic("expected one recovery")
  expect recovery.findings.map(finding => finding.verdict) == [:waiting_for(upload), :job_hung]
}

test "a job that's running on the other engine isn't disturbed" {
  var rig = Rig()
  guilty = rig.submit(rig.game, :drawing, hang)
  used = List.filled_by(each(0, 1), _ => rig.driver.add_buffer())  // It may work in place.
  long = rig.submit(rig.editor, :copying, Work { length: 900 }, reads: used, writes: used)
  rig.run_until_idle()
  expect rig.notices(rig.editor) == all_finished([long]) and starts() == [guilty, long]
}

test "both engines can hang at once" {
  var rig = Rig()
  jobs = Engine.all.map(engine => rig.submit(rig.game, engine, hang))
  expect rig.run_until_idle().map(recovery => recovery.remedy) == [:engine_reset]
  expect rig.notices(rig.game) == [(jobs[0], :failed(:hung)), (jobs[1], :failed(:hung))]
}

test "nothing runs on a failed job's output until it's written again" {
  var rig = Rig()
  image = rig.driver.add_buffer()
  thumbnail = rig.driver.add_buffer()
  guilty = rig.submit(rig.game, :drawing, hang, writes: [image])
  if each(false, true) { rig.run_until_idle() }  // It's the same if the readers come afterward.
  shrink = rig.submit(rig.editor, :copying, reads: [image], writes: [thumbnail])
  show = rig.submit(rig.editor, :drawing, reads: [thumbnail])
  redraw = rig.submit(rig.game, :drawing, writes: [image])
  save = rig.submit(rig.editor, :copying, reads: [image])

  rig.run_until_idle()
  expect rig.notices(rig.editor) == [
    (shrink, :failed(:input_lost(guilty))),
    (show, :failed(:input_lost(shrink))),
    (save, :finished),
  ]
  expect starts() == [guilty, redraw, save]
  expect rig.driver.spoiled_by(image) is none and rig.driver.spoiled_by(thumbnail) == shrink
}

test "a forgotten buffer's reader still fails with its writer, and a new buffer isn't spoiled" {
  var rig = Rig(usual_patience)
  compositor = rig.driver.open_program()
  window = rig.driver.add_buffer()
  rig.submit(rig.game, :drawing, hang, writes: [window])
  rig.submit(compositor, :copying, reads: [window])
  rig.driver.forget_buffer(window)
  successor = rig.driver.add_buffer()

  rig.poll_steadily(1ms, 1s)
  expect Lab.now() == 22ms and rig.notices(rig.game) == [(1, :failed(:hung))]
  expect rig.notices(compositor) == [(2, :failed(:input_lost(1)))]
  expect rig.driver.spoiled_by(successor) is none

  rig.submit(compositor, :copying, reads: [successor])
  rig.poll_steadily(1ms, 1s)
  expect Lab.now() == 23ms and rig.notices(compositor) == all_finished([3])
  expect starts() == [1, 3]
}

test "a withdrawn job doesn't run, even if it was all that its ring held" {
  var rig = Rig()
  image = rig.driver.add_buffer()
  guilty = rig.submit(rig.game, :drawing, hang, writes: [image])
  rig.submit(rig.game, :copying, reads: [image])
  next = rig.submit(rig.editor, :drawing)  // This gets the number that the reader was waiting for.
  rig.run_until_idle()
  expect starts() == [guilty, next]
}

test "a job that completes just as it's being judged is finished, and the next isn't blamed" {
  with Accelerator, Lab = Simulator.new(access_time: 2us) {
    var rig = Rig()
    late = rig.submit(rig.game, :drawing, Work { pace: each(220..280) * 1us })
    next = rig.submit(rig.editor, :drawing, Work { pace: 50us })
    rig.run_until_idle()
    was_in_time = Lab.take_events().has(:completed(:drawing, 0))
    expect rig.notices(rig.game) == [(late, if was_in_time { :finished } else { :failed(:hung) })]
    expect rig.notices(rig.editor) == all_finished([next])
  }
}
