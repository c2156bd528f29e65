with Accelerator, Lab = Simulator.new()

fn send(engine: Engine, sequence: Sequence, work: Work, wait: Sequence? = none) {
  packet = Packet { commands: Lab.load(work), wait }
  Accelerator.write_packet(engine, sequence.slot(), packet.bits())
  Accelerator.ring_doorbell(engine, sequence)
}

fn position(engine: Engine) -> Position? {
  device.position_from_bits(Accelerator.read(engine, :position))
}

fn wait(engine: Engine) -> Sequence? { device.wait_from_bits(Accelerator.read(engine, :wait)) }

test "an engine waits for the other, and its registers say so" {
  send(:copying, 1, Work { length: 5, pace: 2us })
  send(:drawing, 1, Work {}, wait: Sequence(1))
  Lab.advance(6us)
  expect position(:copying) == 3 and wait(:copying) is none
  expect position(:drawing) is none and wait(:drawing) == Sequence(1)

  Lab.advance(5us)
  expect Engine.all.all(engine => Accelerator.read(engine, :completed) == 1)
  expect Lab.take_events() == [
    :started(:copying, 0),
    :completed(:copying, 0),
    :started(:drawing, 1),
    :completed(:drawing, 1),
  ]
}

test "a pause loses nothing" {
  send(:drawing, 1, Work { length: 9 })
  Lab.advance(2us)
  Accelerator.pause()
  Lab.advance(50us)
  Accelerator.resume()
  Lab.advance(1us)
  expect position(:drawing) == 3 and Lab.now() == 53us
}

test "a stalled job stands still, and a looping one goes round" {
  send(:drawing, 1, Work { length: 9, fault: :stalls_at(4) })
  send(:copying, 1, Work { length: 9, fault: :loops_at(4) })
  Lab.advance(102us)
  expect position(:drawing) == 4 and position(:copying) == 2
}

test "a hung engine refuses a reset that's too small" {
  cure = each(Cure.all)
  send(:drawing, 1, Work {})
  send(:drawing, 2, Work { fault: :stalls_at(0), cure })
  send(:copying, 1, Work { length: 9 })
  Lab.advance(5us)
  Accelerator.pause()
  expect Accelerator.reset_engine(:drawing) == (cure == :engine_reset)
  expect Accelerator.read(:drawing, :completed) == if cure == :engine_reset { 0 } else { 1 }
  expect position(:copying) == 5
  expect Accelerator.reset_chip() == (cure != :incurable)
  expect (position(:copying) is none) == (cure != :incurable)
}

test "a frozen engine acknowledges a reset that's too small, and stays frozen" {
  send(:drawing, 1, Work { fault: :misses_start, cure: :chip_reset })
  Lab.advance(5us)
  Accelerator.pause()
  is_enough = each(false, true)
  expect if is_enough { Accelerator.reset_chip() } else { Accelerator.reset_engine(:drawing) }
  send(:drawing, 1, Work {})
  Accelerator.resume()
  Lab.advance(5us)
  expect (Accelerator.read(:drawing, :completed) == 1) == is_enough
}
