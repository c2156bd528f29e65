import ../device { Accelerator }
import ../simulator { Lab, Simulator, Work }
import ./rig { Rig, all_finished }

with Accelerator, Lab = Simulator.new()

test "each program hears of its own jobs, once they have run" {
  var rig = Rig()
  frame = rig.submit(rig.game, :drawing)
  upload = rig.submit(rig.editor, :copying)
  rig.driver.poll(Lab.now())
  expect rig.notices(rig.game) == []

  rig.run_until_idle()
  expect rig.notices(rig.game) == all_finished([frame])
  expect rig.notices(rig.editor) == all_finished([upload])
}

test "jobs finish in order through a full ring and several wraps" {
  var rig = Rig()
  jobs = List.filled_by(1000, _ => rig.submit(rig.game, :drawing))
  Lab.advance(1ms)  // The whole ring is completed between two polls.
  rig.driver.poll(Lab.now())
  expect rig.driver.unfinished() == 1000 - 64
  rig.run_until_idle()
  expect rig.notices(rig.game) == all_finished(jobs)
  expect Lab.take_events().count(event => event is :started(_, _)) == 1000
}

test "submitting costs a packet and a doorbell" {
  var rig = Rig()
  rig.submit(rig.game, :drawing)
  expect Accelerator.write_packet.calls.size == 1 and Accelerator.ring_doorbell.calls.size == 1
  expect Accelerator.read never called
}

test "a closed program's jobs still run, and nobody else hears of them" {
  var rig = Rig()
  rig.submit(rig.game, :drawing, Work { length: 30 })
  rig.driver.close_program(rig.game)
  successor = rig.driver.open_program()
  expect rig.submit(rig.game, :drawing) fails :program_closed

  rig.run_until_idle()
  expect Lab.take_events() == [:started(:drawing, 0), :completed(:drawing, 0)]
  expect rig.notices(rig.game) == [] and rig.notices(successor) == []
}
