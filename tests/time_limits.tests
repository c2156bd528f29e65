import random
import ../device { Accelerator, Engine }
import ../simulator { Lab, Simulator, Work }
import ./rig {
  Limits, Rig, all_finished, drawn_patience, hang, looping, resets, starts, usual_patience,
}

with Accelerator, Lab = Simulator.new()

const crawl = Work { length: 4000, pace: 5ms }

test "a job that crawls, or creeps round a loop, overruns and frees its engine" {
  var rig = Rig(usual_patience, game: Limits { time: 100ms })
  guilty = rig.submit(rig.game, :drawing, each(crawl, looping(999)))
  behind = rig.submit(rig.editor, :drawing)

  expect rig.poll_steadily(1ms, 99ms).is_empty()
  [recovery] = rig.poll_steadily(1ms, 150ms) else panic("expected one recovery")
  expect recovery.findings.map(finding => (finding.job, finding.verdict))
    == [(guilty, :job_overran)]
  expect rig.notices(rig.game) == [(guilty, :failed(:overran))]
  expect rig.notices(rig.editor) == all_finished([behind])
  expect resets(Lab.take_events()) == [:engine_reset(:drawing)]
}

test "the time that a job spends waiting or queued is free" {
  var rig = Rig(usual_patience, editor: Limits { time: 30ms })
  image = rig.driver.add_buffer()
  upload = rig.submit(rig.game, each(Engine.all), Work { length: 200_000 }, writes: [image])
  show = rig.submit(rig.editor, :drawing, Work { length: 29_000 }, reads: [image])

  expect rig.poll_steadily(1ms, 1s).is_empty()
  expect rig.notices(rig.game) == all_finished([upload])
  expect rig.notices(rig.editor) == all_finished([show])
  expect resets(Lab.take_events()) == []
}

test "a replay's time counts afresh" {
  var rig = Rig(usual_patience, editor: Limits { time: 30ms })
  long = rig.submit(rig.editor, :copying, Work { length: 25_000 })
  guilty = rig.submit(rig.game, :drawing, Work { ..hang, cure: :chip_reset })

  expect rig.poll_steadily(1ms, 22ms).map(recovery => recovery.remedy) == [:chip_reset]
  expect rig.poll_steadily(1ms, 1s).is_empty()
  expect rig.notices(rig.editor) == all_finished([long]) and Lab.now() == 47ms
  expect starts() == [guilty, long, long]
}

test "a job isn't charged for its own run before a reset, or for the job before it" {
  var rig = Rig(usual_patience, editor: Limits { time: 100ms })
  jobs = List.filled_by(3, _ => rig.submit(rig.editor, :copying, Work { length: 100_000 }))
  rig.submit(rig.game, :drawing, Work {
    length: 99_999,
    fault: :stalls_at(70_000),
    cure: :chip_reset,
  })

  expect rig.poll_steadily(1ms, 1s).map(recovery => recovery.remedy) == [:chip_reset]
  expect rig.notices(rig.editor) == all_finished(jobs)
}

test "resets of the other engine don't give a job more time" {
  var rig = Rig(usual_patience, game: Limits { time: 100ms })
  guilty = rig.submit(rig.game, :drawing, crawl)
  for _ in 0..10 { rig.submit(rig.editor, :copying, hang) }
  rig.poll_steadily(1ms, 150ms)
  expect rig.notices(rig.game) == [(guilty, :failed(:overran))]
}

test "a job that's past its limit and also found hung is hung" {
  var rig = Rig(usual_patience, game: Limits { time: 1us })
  guilty = rig.submit(rig.game, :drawing, each(hang, looping(1833)))
  rig.poll_steadily(1ms, 22ms)
  expect rig.notices(rig.game) == [(guilty, :failed(:hung))]
}

test "short jobs finish even if they pass their limit, and need no pause or position read" {
  var rig = Rig(usual_patience, game: Limits { time: 1us })
  jobs = List.filled_by(20, _ => rig.submit(rig.game, :drawing, Work { length: 9000 }))
  rig.poll_steadily(1ms, 1s)
  expect rig.notices(rig.game) == all_finished(jobs)
  expect Accelerator.read.calls.all(call => call.args.register == :completed)
  expect Accelerator.pause never called
}

test "a closed program's limit still applies, and an overrun spoils what it was writing" {
  var rig = Rig(usual_patience, game: Limits { time: 30ms })
  image = rig.driver.add_buffer()
  guilty = rig.submit(rig.game, :drawing, crawl, writes: [image])
  reader = rig.submit(rig.editor, :copying, reads: [image])
  rig.driver.close_program(rig.game)

  rig.poll_steadily(1ms, 80ms)
  expect rig.notices(rig.editor) == [(reader, :failed(:input_lost(guilty)))]
  expect rig.driver.spoiled_by(image) == guilty
}

test "a job that overruns keeps that outcome if no reset works" {
  var rig = Rig(usual_patience, game: Limits { time: 30ms })
  guilty =
    rig.submit(rig.game, :drawing, Work { ..crawl, fault: :stalls_at(3999), cure: :incurable })
  expect rig.poll_steadily(1ms, 80ms).map(recovery => recovery.remedy) == [:shutdown]
  expect rig.notices(rig.game) == [(guilty, :failed(:overran))]
}

test "a job never overruns before its limit, and does within five patiences after it" (seed: u32) {
  var rng = random.new(seed)
  for _ in 0..10 {
    with Accelerator, Lab = Simulator.new(access_time: rng.below(3) * 1us) {
      limit = (1 + rng.below([10, 5000][rng.below(2)])) * 1us
      var rig = Rig(drawn_patience, game: Limits { time: limit })
      engine = Engine.all[rng.below(2)]

      // It starts at any time, after a job on either engine, and perhaps beside a long one.
      image = rig.driver.add_buffer()
      delay = Work { length: 1 + rng.below(3000) }
      rig.submit(rig.editor, Engine.all[rng.below(2)], delay, writes: [image])
      guilty = rig.submit(rig.game, engine, Work { length: 99_999 }, reads: [image])
      if rng.below(2) == 0 {
        rig.submit(rig.editor, engine.other(), Work { length: 99_999 })
      }

      // The start is between these two times.
      interval = (40 + rng.below(161)) * 1us
      var earliest = 0s
      while not starts().has(guilty) {
        earliest = Lab.now()
        expect rig.poll_next(interval) is none
      }

      latest = Lab.now()
      expect rig.poll_steadily(interval, latest + limit - 1us).is_empty()
      rig.poll_steadily(interval, earliest + limit + 5 * drawn_patience)
      expect rig.notices(rig.game) == [(guilty, :failed(:overran))]
    }
  }
}
