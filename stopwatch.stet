// The stopwatch that times jobs, and the periods between looks. It follows the readings of the
// caller's clock that polls are given, but leaves out the driver's pauses to recover or to shut a
// program out. Offences aren't dated by it, but by the readings themselves.

// A time on the stopwatch. It's distinct so that it can't be taken for a reading.
pub type RunningTime = distinct Duration

pub fn RunningTime.since(self, earlier: RunningTime) -> Duration { @value - earlier.value }

// The driver can't tell how long a pause took, so it skips each whole gap between two readings
// that may hold one.
pub type Skip = no_gap | next_gap | next_two_gaps

pub type Stopwatch {
  pub readonly time: RunningTime = RunningTime(0s),
  pub readonly last_reading: Duration = 0s,
  pub readonly skips: Skip = :no_gap,
}

// What the stopwatch would say after a tick with the reading `now`.
pub spec fn Stopwatch.time_at(self, now: Duration) -> RunningTime {
  if @skips == :no_gap { RunningTime(@time.value + (now - @last_reading)) } else { @time }
}

// Says that there has been no tick since `was`.
pub spec fn Stopwatch.has_same_time(self, was: Stopwatch) -> Bool {
  @last_reading == was.last_reading and @time == was.time
}

// Says that this is `was` after one tick, and perhaps a recovery. The next gap is only skipped
// after a recovery, or if it's the second of two.
pub spec fn Stopwatch.has_ticked(self, was: Stopwatch, now: Duration, has_recovered: Bool) -> Bool {
  @time == was.time_at(now)
    and @last_reading == now
    and @skips == if has_recovered or was.skips == :next_two_gaps { :next_gap } else { :no_gap }
}

// Says that since `was`, there has been a recovery and no tick.
pub spec fn Stopwatch.skips_recovery(self, was: Stopwatch) -> Bool {
  @has_same_time(was) and @skips == if was.skips == :no_gap { :next_gap } else { was.skips }
}

pub fn Stopwatch.new() -> Stopwatch { Stopwatch {} }

pub fn Stopwatch.tick(edit self, now: Duration) {
  claim @has_ticked(old self, now, has_recovered: false)

  match @skips {
    :no_gap => @time = RunningTime(@time.value + (now - @last_reading))
    :next_gap => @skips = :no_gap
    :next_two_gaps => @skips = :next_gap
  }

  @last_reading = now
}

// A recovery is part of a poll, and the next reading is taken after that poll has returned.
pub fn Stopwatch.skip_recovery(edit self) {
  claim @skips_recovery(old self)

  if @skips == :no_gap { @skips = :next_gap }
}

// A program is shut out between two polls. The next reading may already have been taken, and then
// the pause only shows in the one after.
pub fn Stopwatch.skip_shutting_out(edit self) { @skips = :next_two_gaps }
