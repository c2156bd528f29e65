// Whether an engine is called frozen mustn't depend on what the data sheet leaves open.

import ../device { Accelerator, Engine, Register, Sequence }
import ../simulator { Lab, Simulator, Work }
import ./rig { Rig, all_finished, resets }

with Accelerator, Lab = Simulator.new()

// An accelerator whose wait register may read as 0 as soon as the wait is met. The simulator's own
// stays set until the job starts.
type Variant { clears_when_met: Bool }

Variant is Accelerator {
  fn read(self, engine: Engine, register: Register) -> u32 {
    bits = Accelerator.read(engine, register)
    if register != :wait or not @clears_when_met { return bits }
    target = device.wait_from_bits(bits) else return bits
    completed = Sequence.wrap(Accelerator.read(engine.other(), :completed))
    if completed.has_reached(target) { 0 } else { bits }
  }

  forward write_packet, ring_doorbell, pause, resume, reset_engine, reset_chip
}

test "an engine that has only been waiting isn't reset, with either kind of wait register" {
  with Accelerator = Variant { clears_when_met: each(false, true) } {
    var rig = Rig(10ms)
    image = rig.driver.add_buffer()
    upload = rig.submit(rig.game, :copying, Work { length: 22_000 }, writes: [image])
    expect rig.poll_steadily(1ms, 10ms).is_empty()
    Lab.advance(1ms)
    frame = rig.submit(rig.game, :drawing, Work { length: 100 }, reads: [image])
    expect rig.driver.poll(Lab.now()) is none

    expect rig.poll_steadily(1ms, 1s).is_empty() and resets(Lab.take_events()) == []
    expect rig.notices(rig.game) == all_finished([upload, frame])
  }
}
