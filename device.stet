// The accelerator's data sheet: its engines, rings and registers, and the port that reaches them.
//
// Each engine runs the packets in its own ring, one at a time. Packets are numbered in order, from
// 1, by a Sequence that wraps. An engine goes on until it has completed the packet whose number
// was last written to its doorbell. A packet can make it wait for the other engine first.

pub module

pub type Engine = drawing | copying

pub fn Engine.other(self) -> Engine {
  match self {
    :drawing => :copying
    :copying => :drawing
  }
}

pub port Accelerator {
  // Crosses the bus and waits for the answer, so it costs far more than a write. The engines go on
  // running between two reads, unless they're paused.
  read(engine: Engine, register: Register) -> u32

  // An engine rereads its next packet until it starts it, so a wait can be changed until then.
  write_packet(engine: Engine, slot: Slot, bits: u64)

  // Names the last packet that's ready. It may only move backward while the engines are paused.
  ring_doorbell(engine: Engine, last: Sequence)

  // Stops both engines' clocks, which loses nothing and works even on a hung engine.
  pause()
  resume()

  // A reset drops the running job, and zeroes the doorbell and the registers, but leaves memory
  // alone. The engines have to be paused, and stay so. It returns false, and changes nothing, if it
  // isn't acknowledged.
  reset_engine(engine: Engine) -> Bool
  reset_chip() -> Bool
}

// completed  Bits 0 to 7 are the Sequence of the last packet that was completed. The rest are 0.
// position   Bit 31 is set while a job is running, and bits 0 to 30 say which command it's at.
//            A sound job only moves forward.
// wait       Bit 31 is set while the next job is waiting, and bits 0 to 7 say for which Sequence.
//            Once the wait is met, it may clear at once, or only as the job starts.
pub type Register = completed | position | wait

pub type Sequence = distinct u8

pub const ring_size = 64

pub type Slot = Int where 0 <= it < ring_size

// Where a job's commands are in the accelerator's memory. The driver never looks at them.
pub type Address = distinct u32

// A place in a job's commands, counted from the first.
pub type Position = Int where 0 <= it < 1 << 31

// `wait` is a packet of the other engine's, which has to be completed before this one starts.
pub data Packet { commands: Address, wait: Sequence? = none }

const active_bit: u32 = 1 << 31

pub fn Sequence.plus(self, count: Size) -> Sequence {
  claim Int(result) == (Int(self) + count) % 256

  self +% Sequence.wrap(count)
}

// Counts the steps forward from `earlier` to this number.
pub fn Sequence.since(self, earlier: Sequence) -> Size {
  claim result < 256 and (Int(earlier) + result) % 256 == Int(self)

  Int(self -% earlier)
}

// This is how an engine tests a wait. A target that's 128 or more behind looks as if it's ahead.
pub fn Sequence.has_reached(self, target: Sequence) -> Bool { @since(target) < 128 }

pub fn Sequence.slot(self) -> Slot { Int(self) % ring_size }

// The low half is the address, and the high half is laid out as the wait register is.
pub fn Packet.bits(self) -> u64 { (u64(wait_bits(@wait)) << 32) | u64(@commands) }

pub fn Packet.from_bits(bits: u64) -> Packet {
  Packet { commands: Address.wrap(bits), wait: wait_from_bits(u32(bits >> 32)) }
}

pub fn wait_bits(wait: Sequence?) -> u32 {
  if wait is some(target) { active_bit | u32(target) } else { 0 }
}

pub fn wait_from_bits(bits: u32) -> Sequence? {
  if (bits & active_bit) == 0 { none } else { Sequence.wrap(bits) }
}

pub fn position_bits(position: Position?) -> u32 {
  if position is some(at) { active_bit | u32(at) } else { 0 }
}

pub fn position_from_bits(bits: u32) -> Position? {
  if (bits & active_bit) == 0 { none } else { Int(bits & ~active_bit) }
}

// Wrapped numbers compare as the full counts do, however many times they have wrapped.
pub proof fn wrapping_keeps_order(done: Size, target: Size) {
  require -128 <= done - target < 128

  claim Sequence(0).plus(done).has_reached(Sequence(0).plus(target)) == (done >= target)
}

pub proof fn packets_in_a_ring_have_their_own_slots(first: Sequence, distance: Size) {
  require 0 < distance < ring_size

  claim first.plus(distance).slot() != first.slot()
}

pub proof fn bits_read_back(packet: Packet, wait: Sequence?, position: Position?) {
  claim Packet.from_bits(packet.bits()) == packet
  claim wait_from_bits(wait_bits(wait)) == wait
  claim position_from_bits(position_bits(position)) == position
}
