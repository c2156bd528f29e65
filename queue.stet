// One engine's unfinished jobs, and the ring that the first of them have been sent to.

import ./device { Accelerator, Address, Engine, Packet, Sequence, ring_size }
import ./notices { JobId, Program, no_job }

// The job mustn't start until the other engine has ended all of its jobs up to `after`.
pub data Entry { id: JobId, program: Program, commands: Address, after: JobId }

// The entries are in order of id. The first `sent` are in the ring, and the rest wait for room.
// None stores its Sequence, which follows from its place after `completed`.
pub type Queue {
  engine: Engine,
  pub readonly entries: Deque<Entry> = Deque(),
  sent: Size = 0,
  completed: Sequence = 0,
}
  claim @sent <= @entries.size and @sent <= ring_size

pub fn Queue.new(engine: Engine) -> Queue { Queue { engine } }

pub fn Queue.push(edit self, entry: Entry) { @entries.push_back(entry) }

pub fn Queue.has_job_up_to(self, id: JobId) -> Bool {
  @entries.first() is some(first) and first.id <= id
}

// Asks the engine how many of the entries it has completed. Returns none if its answer can't be
// true, as when the accelerator has dropped off the bus.
pub fn Queue.read_completed(self) -> Size? {
  claim if result is some(count) { count <= @sent }

  if @sent == 0 { return 0 }
  latest = try Sequence.of(Accelerator.read(@engine, :completed))
  count = latest.since(@completed)
  if count <= @sent { count } else { none }
}

// Removes the first entry, which the engine has completed.
pub fn Queue.retire(edit self) -> Entry {
  if @sent == 0 { panic("a job can't be completed before it's sent") }
  @sent -= 1
  @completed = @completed.plus(1)
  @entries.remove(0)
}

// Writes as many entries to the ring as it can, and returns whether there were any. It stops at one
// that waits for a job which isn't in the other ring yet, since that could be any number of wraps
// away.
pub fn Queue.send(edit self, edit other: Queue) -> Bool {
  first = @sent
  while @sent < min(@entries.size, ring_size) {
    awaited = other.count_up_to(@entries[@sent].after)
    if awaited > other.sent { break }
    if @sequence_at(@sent).slot() == 0 { other.erase_met_waits(self) }
    @write(@sent, if awaited == 0 { none } else { other.sequence_at(awaited - 1) })
    @sent += 1
  }

  if @sent > first { Accelerator.ring_doorbell(@engine, @completed.plus(@sent)) }
  @sent > first
}

// A packet can sit behind a slow job while the other engine runs far ahead. Once that's 128 past
// the packet's wait, the wait would look unmet again. So this is called at each lap of the other
// ring. A wait that it leaves is at most 63 behind the lap's start, and 126 by the lap's end.
fn Queue.erase_met_waits(edit self, other: Queue) {
  for index in 0..@sent {
    after = @entries[index].after
    if after != no_job and not other.has_job_up_to(after) { @write(index, none) }
  }
}

fn Queue.write(edit self, index: Size, wait: Sequence?) {
  if wait is none { @entries[index].after = no_job }
  packet = Packet { commands: @entries[index].commands, wait }
  Accelerator.write_packet(@engine, @sequence_at(index).slot(), packet.bits())
}

// Counts the entries up to `id`, but looks no further than the first that hasn't been sent.
fn Queue.count_up_to(self, id: JobId) -> Size {
  if not @has_job_up_to(id) { return 0 }
  var low = 1, high = min(@sent + 1, @entries.size)
  while low < high {
    middle = (low + high) / 2
    if @entries[middle].id <= id { low = middle + 1 } else { high = middle }
  }

  low
}

fn Queue.sequence_at(self, index: Size) -> Sequence { @completed.plus(index + 1) }
