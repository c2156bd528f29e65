import random
import ../device { Accelerator, Engine }
import ../simulator { Cure, Lab, Simulator, Work }
import ./rig { Rig, all_finished, drawn_patience, looping, resets, short_patience, usual_patience }

with Accelerator, Lab = Simulator.new()

test "a loop is found within a look for each of its commands" {
  var rig = Rig()
  between_looks = short_patience + 10us

  // Each look finds a loop of 109 one command further on, just as it would a slow job.
  commands = each(1..=250)
  guilty = rig.submit(rig.game, :drawing, Work { length: 999, fault: :loops_at(commands - 1) })
  rig.run_until_idle()
  expect rig.notices(rig.game) == [(guilty, :failed(:hung))]
  expect Lab.now() <= (commands + 1) * between_looks
}

test "a loop that keeps step with the looks doesn't hold up the job behind it" {
  var rig = Rig(usual_patience)
  (commands, deadline) = each((10_999, 65ms), (647, 55ms))
  guilty = rig.submit(rig.game, :drawing, looping(commands))
  behind = rig.submit(rig.editor, :drawing)

  rig.poll_steadily(1ms, deadline)
  expect rig.notices(rig.game) == [(guilty, :failed(:hung))]
  expect rig.notices(rig.editor) == all_finished([behind])
  expect resets(Lab.take_events()) == [:engine_reset(:drawing)]
}

test "a loop's reader fails without starting, and its engine goes on" {
  var rig = Rig(usual_patience)
  image = rig.driver.add_buffer()
  guilty = rig.submit(rig.game, :copying, looping(1833), writes: [image])
  reader = rig.submit(rig.editor, :drawing, reads: [image])
  last = rig.submit(rig.editor, :drawing)

  rig.poll_steadily(1ms, 55ms)
  expect rig.notices(rig.game) == [(guilty, :failed(:hung))]
  expect rig.notices(rig.editor) == [(reader, :failed(:input_lost(guilty))), (last, :finished)]
  expect Lab.take_events() == [
    :started(:copying, 0),
    :engine_reset(:copying),
    :started(:drawing, 2),
    :completed(:drawing, 2),
  ]
}

test "finding a loop doesn't disturb a slow job on the other engine" {
  var rig = Rig(usual_patience)
  guilty = rig.submit(rig.game, :drawing, looping(5499))
  slow = rig.submit(rig.editor, :copying, Work { length: 20, pace: 9999us })

  rig.poll_steadily(1ms, 60ms)
  expect rig.notices(rig.game) == [(guilty, :failed(:hung))]
  rig.poll_steadily(1ms, 1s)
  expect rig.notices(rig.editor) == all_finished([slow])
  expect Lab.take_events().count(event => event == :started(:copying, 1)) == 1
}

test "any loop that's longer than a poll is found within a lap and five patiences" (seed: u32) {
  var rng = random.new(seed)
  for _ in 0..20 {
    interval = 40 + rng.below(461)
    pace = 1 + rng.below([1, 10, 1000][rng.below(3)])
    spare = rng.below([1, 3000 / pace][rng.below(2)])
    commands = interval / pace + 1 + spare
    lap = commands * pace
    var limit = lap * 1us + 5 * drawn_patience

    // See the next test. This adds nothing if there are five polls or more per patience.
    if lap - interval < pace { limit = max(limit, 4 * drawn_patience + 6 * interval * 1us) }
    expect_found(edit rng, looping(commands, pace * 1us), interval * 1us, limit)
  }
}

test "a loop that's within a command of a poll may only be seen to stand still" {
  var rig = Rig(usual_patience)
  rig.driver.poll(Lab.now())
  Lab.advance(100us)
  guilty = rig.submit(rig.game, :drawing, looping(2, 1625us))

  // It looks just like a sound job until the third look. A lap and five patiences end at 53.35 ms.
  rig.poll_steadily(3ms, 54ms)
  reads = Accelerator.read.calls.filter(call => call.args.register == :position)
  positions = reads.filter_map(call => device.position_from_bits(try call.result))
  expect positions == [0, 0, 0, 0, 0, 1, 1, 1, 1, 1, 1]
  expect rig.notices(rig.game) == [(guilty, :failed(:hung))]
}

test "any quicker loop is found within a look for each command, and two more" (seed: u32) {
  var rng = random.new(seed)
  for _ in 0..20 {
    commands = 1 + rng.below(20)
    pace = 1 + rng.below(10)

    // The polls come a whole number of laps apart, or nearly so.
    lap = commands * pace
    interval = (lap * (40.ceil_div(lap) + rng.below(2)) + rng.below(3)) * 1us
    limit = (commands + 2) * (drawn_patience + 2 * interval)
    expect_found(edit rng, looping(commands, pace * 1us), interval, limit)
  }
}

test "a loop that creeps on by a command at each poll is found once it has crept to its end" {
  var rig = Rig(usual_patience)
  guilty = rig.submit(rig.game, :drawing, looping(999))
  rig.poll_steadily(1ms, 1001ms)
  expect rig.notices(rig.game) == [(guilty, :failed(:hung))]
}

// The job starts at any time, after one on either engine, and perhaps beside one that barely moves.
fn expect_found(edit rng: random.Rng, faulty: Work, interval: Duration, limit: Duration) {
  with Accelerator, Lab = Simulator.new(access_time: rng.below(3) * 1us) {
    var rig = Rig(drawn_patience)
    image = rig.driver.add_buffer()
    engine = Engine.all[rng.below(2)]
    delay = 1 + rng.below(3000)
    rig.submit(rig.editor, Engine.all[rng.below(2)], Work { length: delay }, writes: [image])
    work = Work { ..faulty, cure: Cure.all[rng.below(2)] }
    guilty = rig.submit(rig.game, engine, work, reads: [image])
    if rng.below(2) == 0 {
      rig.submit(rig.editor, engine.other(), Work { length: 20, pace: drawn_patience })
    }

    rig.poll_steadily(interval, delay * 1us + limit)
    expect rig.notices(rig.game) == [(guilty, :failed(:hung))]
    expect rig.notices(rig.editor).all(((_, outcome)) => outcome == :finished)
  }
}
