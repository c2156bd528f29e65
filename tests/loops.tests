import ../device { Accelerator, Engine }
import ../simulator { Event, Lab, Simulator, Work }
import ./rig { Rig, all_finished }

with Accelerator, Lab = Simulator.new()

fn looping(commands: Int, pace: Duration = 1us) -> Work {
  Work { length: commands, pace, fault: :loops_at(commands - 1) }
}

fn resets(events: [Event]) -> List<Event> {
  events.filter(event => event is :engine_reset(_) | :chip_reset)
}

test "a loop that keeps step with the looks doesn't hold up the job behind it" {
  var rig = Rig(10ms)
  (commands, deadline) = each((10_999, 65ms), (647, 55ms))
  guilty = rig.submit(rig.game, :drawing, looping(commands))
  behind = rig.submit(rig.editor, :drawing)

  rig.poll_steadily(1ms, deadline)
  expect rig.notices(rig.game) == [(guilty, :failed(:hung))]
  expect rig.notices(rig.editor) == all_finished([behind])
  expect resets(Lab.take_events()) == [:engine_reset(:drawing)]
}

test "a loop's reader fails without starting, and its engine goes on" {
  var rig = Rig(10ms)
  image = rig.driver.add_buffer()
  guilty = rig.submit(rig.game, :copying, looping(1833), writes: [image])
  reader = rig.submit(rig.editor, :drawing, reads: [image])
  last = rig.submit(rig.editor, :drawing)

  rig.poll_steadily(1ms, 55ms)
  expect rig.notices(rig.game) == [(guilty, :failed(:hung))]
  expect rig.notices(rig.editor) == [(reader, :failed(:input_lost(guilty))), (last, :finished)]
  expect Lab.take_events() == [
    :started(:copying, 0),
    :engine_reset(:copying),
    :started(:drawing, 2),
    :completed(:drawing, 2),
  ]
}

test "finding a loop doesn't disturb a slow job on the other engine" {
  var rig = Rig(10ms)
  guilty = rig.submit(rig.game, :drawing, looping(5499))
  slow = rig.submit(rig.editor, :copying, Work { length: 20, pace: 9999us })

  rig.poll_steadily(1ms, 60ms)
  expect rig.notices(rig.game) == [(guilty, :failed(:hung))]
  rig.poll_steadily(1ms, 1s)
  expect rig.notices(rig.editor) == all_finished([slow])
  expect Lab.take_events().count(event => event == :started(:copying, 1)) == 1
}
