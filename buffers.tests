test "a spoiled buffer keeps its last writer that hasn't failed" {
  var buffers = Buffers()
  buffer = buffers.add()
  for id, engine in Map.of_pairs([(JobId(1), Engine.drawing), (2, :copying), (3, :drawing)]) {
    _ = buffers.record(id, Job { engine, commands: 0, writes: [buffer] })
  }

  buffers.record_failed(4, Job { engine: :copying, commands: 0, writes: [buffer] })
  expect buffers.spoiled_by(buffer) == 4 and buffers.writer(buffer) == 3

  buffers.spoil_outputs(Map.of_pairs([(JobId(3), Loss.shut_out)]))
  buffers.restore_writers(:copying, Deque.of([Write { job: 2, item: buffer }]))
  buffers.restore_writers(:drawing, Deque.of([Write { job: 1, item: buffer }]))
  expect buffers.spoiled_by(buffer) == 4 and buffers.writer(buffer) == 2
}
