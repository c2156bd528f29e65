// Writes a queue's first jobs to its engine's ring, with waits that stay right as the numbers wrap.

part of queue

// Says that a wait has only been erased if the other engine has ended all that it was for.
pub spec fn Queue.has_kept_waits_for(self, other: Queue) -> Bool {
  every entry in @entries {
    @jobs.get(entry.id) is some(pushed)
      and (entry.after == pushed.after or other.is_past(pushed.after))
  }
}

spec fn packet_in(ring: [Packet; ring_size], completed: Sequence, index: Int) -> Packet {
  opaque

  ring[(Int(completed) + 1 + index).floor_mod(ring_size)]
}

spec fn with_packet(
  ring: [Packet; ring_size],
  slot: device.Slot,
  packet: Packet,
) -> [Packet; ring_size] {
  var changed = ring
  changed[slot] = packet
  changed
}

// The packet that the engine will read once it has completed `index` more.
pub spec fn Queue.packet(self, index: Int) -> Packet { packet_in(@ring, @completed, index) }

// Says that the engine has been told to run the packets that have been sent, and no others.
pub spec fn Queue.is_rung(self) -> Bool { @doorbell == @completed.plus(@sent) }

// Says that the first packet has a wait which, by the engine's own test, isn't met yet.
spec fn Queue.is_held_back_by(self, other: Queue) -> Bool {
  @packet(0).wait is some(target) and not other.completed.has_reached(target)
}

pub spec fn Queue.window(self) -> Window {
  Window { ids: @entries.items().map(entry => entry.id), completed: @completed, sent: @sent }
}

pub spec fn Queue.has_right_waits_in(self, other: Window) -> Bool {
  every i in 0..@sent { other.is_right_wait(@packet(i).wait, @entries[i].after) }
}

// Says that each packet in this ring waits for just the jobs that its entry was meant to.
pub spec fn Queue.waits_rightly_for(self, other: Queue) -> Bool {
  @has_kept_waits_for(other) and @has_right_waits_in(other.window())
}

// Writes as many entries to the ring as it can, and returns whether there were any. It stops at one
// that waits for a job which isn't in the other ring yet, since that could be any number of wraps
// away.
pub fn Queue.send(edit self, edit other: Queue) -> Bool {
  proved require @waits_rightly_for(other) and other.waits_rightly_for(self)
  claim @waits_rightly_for(other) and other.waits_rightly_for(self)
  claim @has_same_jobs(old self) and other.has_same_jobs(old other)
  claim other.is_rung() == (old other).is_rung() and (@is_rung() or not (old self).is_rung())

  first = @sent
  while @sent < min(@entries.size, ring_size) {
    invariant @has_same_jobs(old self) and other.has_same_jobs(old other)
    invariant @waits_rightly_for(other) and other.waits_rightly_for(self)

    // Neither doorbell moves until all the packets have been written.
    invariant @sent >= first
      and @doorbell == old @doorbell
      and other.is_rung() == (old other).is_rung()

    awaited = other.count_up_to(@entries[@sent].after)
    if awaited > other.sent { break }
    if @sequence_at(@sent).slot() == 0 { other.erase_met_waits(self) }
    proof window.a_new_wait_is_right(other.window(), awaited, @entries[@sent].after)
    spec before = @window()
    @write(@sent, if awaited == 0 { none } else { other.sequence_at(awaited - 1) })
    @sent += 1
    proof window.sending_keeps_waits(before, @window())
    prove @has_right_waits_in(other.window())
    prove other.has_right_waits_in(@window())
  }

  if @sent > first { @ring_doorbell() }
  @sent > first
}

pub fn Queue.ring_doorbell(edit self) {
  claim @is_rung() and identical(self, Queue { ..old self, doorbell: @doorbell })

  // The record of the doorbell changes just as the real one does.
  claim Accelerator.ring_doorbell.calls.size == 1
  claim any Accelerator.ring_doorbell(engine, last) returned _ {
    engine == @engine and last == @doorbell
  }

  last_sent = @completed.plus(@sent)
  Accelerator.ring_doorbell(@engine, last_sent)
  @doorbell = proof_only(last_sent)
}

// A packet can sit behind a slow job while the other engine runs far ahead. Once that's 128 past
// the packet's wait, the wait would look unmet again. So this is called at each lap of the other
// ring. A wait that it leaves is at most 63 behind the lap's start, and 126 by the lap's end.
fn Queue.erase_met_waits(edit self, other: Queue) {
  proved require @waits_rightly_for(other)
  claim @has_same_jobs(old self) and @sent == old @sent and @waits_rightly_for(other)
  claim every i in 0..@sent {
    @entries[i].after == no_job or not other.is_past(@entries[i].after)
  }

  proof window.a_new_wait_is_right(other.window(), 0, no_job)
  for index in 0..@sent {
    invariant @has_same_jobs(old self) and @sent == old @sent and @waits_rightly_for(other)

    after = @entries[index].after
    if after != no_job and not other.has_job_up_to(after) { @write(index, none) }
  }
}

fn Queue.write(edit self, index: Size, wait: Sequence?) {
  proved require index < min(@entries.size, ring_size)
  claim @has_same_jobs(old self) and @sent == old @sent
  claim @packet(index) == Packet { commands: @entries[index].commands, wait }
  claim every i in 0..ring_size { i == index or @packet(i) == (old self).packet(i) }

  // The record of the ring changes just as the real one does.
  claim Accelerator.write_packet.calls.size == 1
  claim any Accelerator.write_packet(engine, slot, bits) returned _ {
    engine == @engine and @ring == with_packet(old @ring, slot, Packet.from_bits(bits))
  }

  claim every i in 0..@entries.size {
    spec was = (old @entries)[i]
    @entries[i] == if i == index and wait is none { Entry { ..was, after: no_job } } else { was }
  }

  if wait is none { @entries[index].after = no_job }
  packet = Packet { commands: @entries[index].commands, wait }
  slot = @sequence_at(index).slot()
  Accelerator.write_packet(@engine, slot, packet.bits())
  proof writing_changes_one_packet(@ring, @completed, index, packet)
  proof device.bits_read_back(packet, none, none)
  @ring = proof_only(with_packet(@ring, slot, packet))
}

// Counts the entries up to `id`, but looks no further than the first that hasn't been sent.
fn Queue.count_up_to(self, id: JobId) -> Size {
  claim (result == 0) == @is_past(id)
  claim result > @sent or @window().has_just(result, id)

  if not @has_job_up_to(id) { return 0 }
  var low = 1, high = min(@sent + 1, @entries.size)
  while low < high {
    invariant 1 <= low <= high <= min(@sent + 1, @entries.size) and @entries[low - 1].id <= id
    invariant high == min(@sent + 1, @entries.size) or id < @entries[high].id

    middle = (low + high) / 2
    if @entries[middle].id <= id { low = middle + 1 } else { high = middle }
  }

  low
}

fn Queue.sequence_at(self, index: Size) -> Sequence { @completed.plus(index + 1) }
