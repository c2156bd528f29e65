// Writes a queue's first jobs to its engine's ring, with waits that stay right as the numbers wrap.

part of queue

// Says that a wait has only been erased if the other engine has ended all that it was for.
pub spec fn Queue.has_kept_waits_for(self, other: Queue) -> Bool {
  every entry in @entries {
    @jobs.get(entry.id) is some(pushed)
      and (entry.after == pushed.after or other.is_past(pushed.after))
  }
}

// Writes as many entries to the ring as it can, and returns whether there were any. It stops at one
// that waits for a job which isn't in the other ring yet, since that could be any number of wraps
// away.
pub fn Queue.send(edit self, edit other: Queue) -> Bool {
  proved require @has_kept_waits_for(other) and other.has_kept_waits_for(self)
  claim @has_kept_waits_for(other) and other.has_kept_waits_for(self)
  claim @has_same_jobs(old self) and other.has_same_jobs(old other)

  first = @sent
  while @sent < min(@entries.size, ring_size) {
    invariant @has_same_jobs(old self) and other.has_same_jobs(old other)
    invariant @has_kept_waits_for(other) and other.has_kept_waits_for(self)

    awaited = other.count_up_to(@entries[@sent].after)
    if awaited > other.sent { break }
    if @sequence_at(@sent).slot() == 0 { other.erase_met_waits(self) }
    @write(@sent, if awaited == 0 { none } else { other.sequence_at(awaited - 1) })
    @sent += 1
  }

  if @sent > first { @ring_doorbell() }
  @sent > first
}

pub fn Queue.ring_doorbell(self) { Accelerator.ring_doorbell(@engine, @completed.plus(@sent)) }

// A packet can sit behind a slow job while the other engine runs far ahead. Once that's 128 past
// the packet's wait, the wait would look unmet again. So this is called at each lap of the other
// ring. A wait that it leaves is at most 63 behind the lap's start, and 126 by the lap's end.
fn Queue.erase_met_waits(edit self, other: Queue) {
  proved require @has_kept_waits_for(other)
  claim @has_same_jobs(old self) and @has_kept_waits_for(other)

  for index in 0..@sent {
    invariant @has_same_jobs(old self) and @has_kept_waits_for(other)

    after = @entries[index].after
    if after != no_job and not other.has_job_up_to(after) { @write(index, none) }
  }
}

fn Queue.write(edit self, index: Size, wait: Sequence?) {
  claim @has_same_jobs(old self) and @sent == old @sent and @completed == old @completed
  claim every i in 0..@entries.size {
    spec was = (old @entries)[i]
    @entries[i] == if i == index and wait is none { Entry { ..was, after: no_job } } else { was }
  }

  if wait is none { @entries[index].after = no_job }
  packet = Packet { commands: @entries[index].commands, wait }
  Accelerator.write_packet(@engine, @sequence_at(index).slot(), packet.bits())
}

// Counts the entries up to `id`, but looks no further than the first that hasn't been sent.
fn Queue.count_up_to(self, id: JobId) -> Size {
  claim (result == 0) == @is_past(id)

  if not @has_job_up_to(id) { return 0 }
  var low = 1, high = min(@sent + 1, @entries.size)
  while low < high {
    middle = (low + high) / 2
    if @entries[middle].id <= id { low = middle + 1 } else { high = middle }
  }

  low
}

fn Queue.sequence_at(self, index: Size) -> Sequence { @completed.plus(index + 1) }
