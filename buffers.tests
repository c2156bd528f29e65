test "a spoiled buffer keeps its last writer that hasn't failed, whichever engine that's on" {
  (first, second) = each((Engine.drawing, Engine.copying), (Engine.copying, Engine.drawing))
  var buffers = Buffers()
  buffer = buffers.add()
  for id, engine in Map.of_pairs([(JobId(1), first), (JobId(2), second), (JobId(3), first)]) {
    _ = buffers.record(id, Job { engine, commands: 0, writes: [buffer] })
  }

  buffers.record_failed(4, Job { engine: :copying, commands: 0, writes: [buffer] })
  expect buffers.spoiled_by(buffer) == 4 and buffers.look_up_sound_writer(buffer) == 3

  var writes = [Ledger<Buffer>.new(), Ledger<Buffer>.new()]
  writes[Int(first)].add(1, buffer)
  writes[Int(second)].add(2, buffer)
  lost = Map.of_pairs([(JobId(3), Loss.shut_out)])
  buffers.spoil_outputs(lost, writes[Int(Engine.drawing)], writes[Int(Engine.copying)])
  expect buffers.spoiled_by(buffer) == 4 and buffers.look_up_sound_writer(buffer) == 2
}
