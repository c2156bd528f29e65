import ./buffers { Buffers }
import ./notices { Mailboxes }
import ./simulator { Simulator }

test "a job's links and writes go when it does" with Accelerator = Simulator.new() {
  var queue = Queue(:drawing), other = Queue(:copying), mailboxes = Mailboxes()
  program = mailboxes.open()
  var tracked = Buffers()
  buffer = tracked.add()
  for id in JobId(1)..=3 {
    queue.add_link(Link { source: no_job, reader: id })
    queue.push(Entry { id, program, commands: 0, after: no_job, is_in_place: false })
    queue.add_writes(id, [buffer])
  }

  _ = queue.withdraw(Map.of_pairs([(JobId(1), Loss.hung)]))
  expect queue.send(edit other)
  expect queue.retire().id == 2
  expect queue.links.map(link => link.reader) == [3]
  expect queue.writes.map(write => write.job) == [3]
}
