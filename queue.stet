// One engine's unfinished jobs, and the ring that the first of them have been sent to.

import ./device { Accelerator, Address, Engine, Packet, Sequence, ring_size }
import ./notices { JobId, Program }

pub data Entry { id: JobId, program: Program, commands: Address }

// The entries are in order of id. The first `sent` are in the ring, and the rest wait for room.
// None stores its Sequence, which follows from its place after `completed`.
pub type Queue {
  engine: Engine,
  pub readonly entries: Deque<Entry> = Deque(),
  sent: Size = 0,
  completed: Sequence = 0,
}
  claim @sent <= @entries.size and @sent <= ring_size

pub fn Queue.new(engine: Engine) -> Queue { Queue { engine } }

pub fn Queue.push(edit self, entry: Entry) { @entries.push_back(entry) }

// Asks the engine how many of the entries it has completed. Returns none if its answer can't be
// true, as when the accelerator has dropped off the bus.
pub fn Queue.read_completed(self) -> Size? {
  claim if result is some(count) { count <= @sent }

  if @sent == 0 { return 0 }
  latest = try Sequence.of(Accelerator.read(@engine, :completed))
  count = latest.since(@completed)
  if count <= @sent { count } else { none }
}

// Removes the first entry, which the engine has completed.
pub fn Queue.retire(edit self) -> Entry {
  if @sent == 0 { panic("a job can't be completed before it's sent") }
  @sent -= 1
  @completed = @completed.plus(1)
  @entries.remove(0)
}

// Writes as many entries to the ring as it can.
pub fn Queue.send(edit self) {
  first = @sent
  while @sent < min(@entries.size, ring_size) {
    @write(@sent)
    @sent += 1
  }

  if @sent > first { Accelerator.ring_doorbell(@engine, @completed.plus(@sent)) }
}

fn Queue.write(self, index: Size) {
  packet = Packet { commands: @entries[index].commands }
  Accelerator.write_packet(@engine, @sequence_at(index).slot(), packet.bits())
}

fn Queue.sequence_at(self, index: Size) -> Sequence { @completed.plus(index + 1) }
