// A frozen engine has to be found, and a healthy one left alone, whatever the data sheet leaves
// open.

import random
import ../device { Accelerator, Engine, Register, Sequence }
import ../simulator { Lab, Simulator, Work }
import ./rig { Rig, all_finished, resets, short_patience, usual_patience }

with Accelerator, Lab = Simulator.new()

// An accelerator whose wait register may read as 0 as soon as the wait is met. The simulator's own
// stays set until the job starts. After a doorbell, it may also take `lag` to show a change.
type Variant {
  clears_when_met: Bool,
  lag: Duration = 0s,
  stale_bits: [u32; 2] = [0; 2],
  stale_until: [Duration; 2] = [0s; 2],
}

Variant is Accelerator {
  fn read(self, engine: Engine, register: Register) -> u32 {
    if register != :wait { return Accelerator.read(engine, register) }
    if Lab.now() < @stale_until[Int(engine)] { return @stale_bits[Int(engine)] }
    bits = Accelerator.read(engine, :wait)
    if not @clears_when_met { return bits }
    target = device.wait_from_bits(bits) else return bits
    completed = Sequence.wrap(Accelerator.read(engine.other(), :completed))
    if completed.has_reached(target) { 0 } else { bits }
  }

  fn ring_doorbell(edit self, engine: Engine, last: Sequence) {
    if Lab.now() >= @stale_until[Int(engine)] {
      @stale_bits[Int(engine)] = Accelerator.read(engine, :wait)
      @stale_until[Int(engine)] = Lab.now() + @lag
    }

    Accelerator.ring_doorbell(engine, last)
  }

  forward write_packet, pause, resume, reset_engine, reset_chip
}

test "an engine that has only been waiting isn't reset, with either kind of wait register" {
  with Accelerator = Variant { clears_when_met: each(false, true) } {
    var rig = Rig(usual_patience)
    image = rig.driver.add_buffer()
    upload = rig.submit(rig.game, :copying, Work { length: 22_000 }, writes: [image])
    expect rig.poll_steadily(1ms, 10ms).is_empty()
    Lab.advance(1ms)
    frame = rig.submit(rig.game, :drawing, Work { length: 100 }, reads: [image])
    expect rig.driver.poll(Lab.now()) is none

    expect rig.poll_steadily(1ms, 1s).is_empty() and resets(Lab.take_events()) == []
    expect rig.notices(rig.game) == all_finished([upload, frame])
  }
}

test "an engine that's caught with a renumbered wait, and then as that's met, isn't reset" {
  with Accelerator = Variant { clears_when_met: each(false, true), lag: 3us } {
    var rig = Rig()
    image = [rig.driver.add_buffer()]
    rig.submit(rig.editor, :copying, Work { length: 199 })
    rig.submit(rig.game, :copying)
    rig.submit(rig.editor, :copying, writes: image)
    rig.submit(rig.editor, :drawing, reads: image)
    for time in [0us, 99us, 99us, 99us, 100us, 100us, 200us] {
      Lab.advance(time - Lab.now())
      expect rig.driver.poll(time) is none
      if time == 99us { rig.driver.shut_out(rig.game) }
    }

    expect Accelerator.pause.calls.size == 3  // The looks are at 100 and 200 us.
  }
}

// Times are so short here that looks often come just as a job is sent, or its wait is met or
// changed.
test "a healthy engine is never called frozen, whenever it's looked at" (seed: u32) {
  set_time_limit(120s)
  var rng = random.new(seed)
  with Accelerator = Variant { clears_when_met: rng.below(2) == 0, lag: rng.below(4) * 1us } {
    var rig = Rig(4us)
    image = [rig.driver.add_buffer()]
    for _ in 0..3000 {
      Lab.advance(rng.below(3) * 1us)
      if rig.driver.unfinished() < 4 and rng.below(3) == 0 {
        work = Work { length: 1 + rng.below(30) }
        engine = Engine.all[rng.below(2)]
        if rng.below(2) == 0 {
          rig.submit(rig.editor, engine, work, writes: image)
        } else {
          rig.submit(rig.game, engine, Work {})
        }
      }

      if rng.below(10) == 0 {
        rig.driver.shut_out(rig.game)
        rig.game = rig.driver.open_program()
      }

      expect rig.driver.poll(Lab.now()) is none
    }
  }
}

test "an engine that freezes is found within three patiences of its job being ready" (seed: u32) {
  var rng = random.new(seed)
  with Accelerator = Variant { clears_when_met: rng.below(2) == 0, lag: rng.below(4) * 1us } {
    var rig = Rig()
    image = [rig.driver.add_buffer()]
    engine = Engine.all[rng.below(2)]
    length = 1 + rng.below(500)
    rig.submit(rig.editor, engine.other(), Work { length }, writes: image)
    if rng.below(2) == 0 {
      rig.submit(rig.editor, engine.other(), Work { length: 2000 })
    }

    expect rig.poll_steadily(10us, rng.below(500) * 1us).is_empty()
    ready = max(Lab.now(), length * 1us)
    frame = rig.submit(rig.game, engine, Work { fault: :misses_start }, reads: image)

    [recovery] =
      rig.poll_steadily(10us, ready + 3 * short_patience + 20us) else panic("expected one")
    expect recovery.findings.any(
      finding => finding.job == frame and finding.verdict == :engine_frozen
    )

    expect rig.run_until_idle().is_empty() and rig.notices(rig.game) == all_finished([frame])
  }
}

test "an engine that misses the end of a wait is reset, and nobody is blamed" {
  var rig = Rig(300us)
  image = rig.driver.add_buffer()
  upload = rig.submit(rig.game, :copying, Work { length: 5 }, writes: [image])
  frame = rig.submit(rig.game, :drawing, Work { fault: :misses_start }, reads: [image])

  // After 255 more, the long job has the very number that's left in the wait register.
  for _ in 0..each(0, 255) { rig.submit(rig.editor, :copying) }
  rig.submit(rig.editor, :copying, Work { length: 2000 })
  [recovery] = rig.run_until_idle() else panic("expected one recovery")
  expect recovery.findings[0].verdict == :engine_frozen and recovery.lost == 0
  expect recovery.kept == 2  // It didn't wait for the long job to end.
  expect rig.notices(rig.game) == all_finished([upload, frame])
}

test "a frozen engine is found as soon, whatever older jobs the other engine still has" {
  patience = 300us  // The short jobs are all done by the first look.
  var rig = Rig(patience)
  engine = each(Engine.all)
  image = rig.driver.add_buffer()
  rig.submit(rig.editor, engine.other(), Work { length: 5 }, writes: [image])

  // The number that's left in the wait register comes round again 256 jobs later, which may be the
  // long job or one that's behind it.
  for _ in 0..each(0, 200, 254, 255, 256) { rig.submit(rig.editor, engine.other()) }
  rig.submit(rig.editor, engine.other(), Work { length: 2000 })
  for _ in 0..each(0, 63) { rig.submit(rig.editor, engine.other()) }
  frame = rig.submit(rig.game, engine, Work { fault: :misses_start }, reads: [image])

  while Lab.now() < 3 * patience + 20us {
    Lab.advance(10us)
    rig.driver.poll(Lab.now())
  }

  expect rig.notices(rig.game) == all_finished([frame])
}

test "an engine that's twice caught just about to start a job isn't taken for frozen" {
  var rig = Rig()
  image = rig.driver.add_buffer()
  for _ in 0..64 { rig.submit(rig.game, :copying) }
  rig.submit(rig.game, :copying, Work { pace: short_patience }, writes: [image])
  rig.submit(rig.game, :drawing, reads: [image])

  // The first look comes as the drawing is sent, and the second as its wait is met.
  for _ in 0..2 {
    rig.driver.poll(Lab.now())
    Lab.advance(short_patience)
    expect rig.driver.poll(Lab.now()) is none
  }

  expect Accelerator.read.calls.count(
    call => call.args.register == :wait and call.args.engine == :drawing
  ) == 2
}
