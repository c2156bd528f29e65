import ./programs { Programs }
import ./simulator { Simulator }

test "a job's sources and outputs go when it does" with Accelerator = Simulator.new() {
  var queue = Queue(:drawing), other = Queue(:copying), programs = Programs()
  program = programs.open()
  var tracked = Buffers()
  buffer = tracked.add()
  for id in JobId(1)..=3 {
    job = Job { engine: :drawing, commands: 0, reads: [buffer], writes: [buffer] }
    queue.push(id, program, job, edit tracked)
  }

  _ = queue.withdraw(Map.of_pairs([(JobId(1), Loss.hung)]))
  expect queue.send(edit other)
  expect queue.retire().id == 2
  expect queue.links() == [Link { source: 2, reader: 3 }]
  expect queue.outputs.rows.map(row => row.job) == [3]
}
