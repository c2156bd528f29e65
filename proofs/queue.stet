// Lemmas about queues.

part of queue

proof fn filtering_keeps_order(entries: [Entry], keep: fn(Entry) -> Bool) {
  require is_in_order(entries)
  claim is_in_order(entries.filter(keep))
}

// A new job has no wait erased, and is too late to be awaited.
pub proof fn pushing_keeps_waits(was: Queue, queue: Queue, other: Queue, entry: Entry) {
  require was.waits_rightly_for(other) and other.waits_rightly_for(was)
  require queue.has_same_ring(was)
  require queue.entries.items() == was.entries.items() + [entry]
  require not was.jobs.has(entry.id) and identical(queue.jobs, was.jobs.with_entry(entry.id, entry))
  require every job: JobId {
    if other.jobs.get(job) is some(pushed) { pushed.after < entry.id }
  }

  claim queue.waits_rightly_for(other) and other.waits_rightly_for(queue)

  window.pushing_keeps_waits(was.window(), queue.window(), entry.id)
}

pub proof fn retiring_keeps_waits(was: Queue, queue: Queue, other: Queue) {
  require was.waits_rightly_for(other) and other.waits_rightly_for(was)
  require was.sent > 0 and queue.is_one_on_from(was)
  claim queue.waits_rightly_for(other) and other.waits_rightly_for(queue)

  window.retiring_keeps_waits(was.window(), queue.window())
}

proof fn retiring_shifts_packets(ring: [Packet; ring_size], completed: Sequence) {
  claim every i in 0..ring_size {
    packet_in(ring, completed.plus(1), i) == packet_in(ring, completed, i + 1)
  }
}

proof fn writing_changes_one_packet(
  ring: [Packet; ring_size],
  completed: Sequence,
  index: Size,
  packet: Packet,
) {
  require index < ring_size

  spec changed = with_packet(ring, completed.plus(index + 1).slot(), packet)
  claim every i in 0..ring_size {
    packet_in(changed, completed, i)
      == if i == index { packet } else { packet_in(ring, completed, i) }
  }
}
