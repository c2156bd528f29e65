// Lemmas about queues.

part of queue

proof fn filtering_keeps_order(entries: [Entry], keep: fn(Entry) -> Bool) {
  require is_in_order(entries)
  claim is_in_order(entries.filter(keep))
}

proof fn filtering_keeps_links_in_order(links: [Link], keep: fn(Link) -> Bool) {
  require is_in_order_of_reader(links)
  claim is_in_order_of_reader(links.filter(keep))
}

pub proof fn has_each_link(queue: Queue) {
  claim every link in queue.links { queue.has_link(link.source, link.reader) }
}

// A new job has no wait erased, and is too late to be awaited.
pub proof fn pushing_keeps_waits(was: Queue, queue: Queue, other: Queue, entry: Entry) {
  require was.has_kept_waits_for(other) and other.has_kept_waits_for(was)
  require queue.entries.items() == was.entries.items() + [entry]
  require not was.jobs.has(entry.id) and identical(queue.jobs, was.jobs.with_entry(entry.id, entry))
  require every job: JobId {
    if other.jobs.get(job) is some(pushed) { pushed.after < entry.id }
  }

  claim queue.has_kept_waits_for(other) and other.has_kept_waits_for(queue)
}
