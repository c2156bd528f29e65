fn after_two_looks(first: Activity, second: Activity) -> Verdict {
  verdict(Sighting { job: 7, activity: first }, Sighting { job: 7, activity: second })
}

test after_two_looks {
  :running(3), :running(4)         => :moving
  :running(3), :running(3)         => :job_hung
  :running(3), :running(1)         => :job_hung
  :waiting_for(2), :waiting_for(2) => :waiting_for(2)
  :waiting_for(2), :running(0)     => :moving
  :waiting_for(2), :ready          => :moving
  :idle, :ready                    => :moving
  :idle, :idle                     => :engine_frozen
  :ready, :ready                   => :engine_frozen
}

test "a job isn't compared with another job, or with its own run before a reset" {
  var watchdog = Watchdog(1s)
  expect watchdog.judge(:drawing, Sighting { job: 1, activity: :running(9) }) == :moving
  expect watchdog.judge(:drawing, Sighting { job: 2, activity: :running(5) }) == :moving
  watchdog.forget(:drawing)
  expect watchdog.judge(:drawing, Sighting { job: 2, activity: :running(0) }) == :moving
}

test "it asks for a look only when a job has been first for a whole period" {
  var watchdog = Watchdog(1s)
  expect not watchdog.tick(0s, [none, none])
  expect not watchdog.tick(60s, [JobId(1), none])
  expect not watchdog.tick(61s, [JobId(2), none])
  expect not watchdog.tick(61.9s, [JobId(2), none])
  expect watchdog.tick(62s, [JobId(2), none])

  // The look took a long time, which doesn't count.
  expect not watchdog.tick(70s, [JobId(2), none])
  expect watchdog.tick(71s, [JobId(2), none])
}

test "a job's time counts from the tick after the look that first saw it running" {
  var watchdog = Watchdog(1s)
  _ = watchdog.tick(50s, [JobId(1), none])
  expect watchdog.judge(:drawing, Sighting { job: 1, activity: :running(1) }, 5s) == :moving
  _ = watchdog.tick(60s, [JobId(1), none])
  _ = watchdog.tick(65s - 1us, [JobId(1), none])
  expect watchdog.judge(:drawing, Sighting { job: 1, activity: :running(2) }, 5s) == :moving
  _ = watchdog.tick(65s, [JobId(1), none])
  expect watchdog.judge(:drawing, Sighting { job: 1, activity: :running(3) }, 5s) == :job_overran
}
