// Decides when to look at the engines, and what their registers say about who is at fault.

import ./device { Engine, Position }
import ./notices { JobId, Loss }

// What an engine was doing about its first job, when the driver looked.
pub data Sighting { job: JobId, activity: Activity }

// A healthy engine is only `idle` or `ready` for a moment. Two looks could catch one each, so they
// mustn't be merged.
pub type Activity =
  | idle  // The job has to wait, but the engine hasn't begun to.
  | waiting_for(JobId)
  | ready  // Nothing holds the job back, and it hasn't started.
  | running(Position)

// Where a running job was last seen, at a look or a poll, and whether it has gone back since the
// last look.
pub data Trail { position: Position = 0, has_gone_back: Bool = false }

pub type Verdict =
  | moving              // It has got further since the last look, or this is the first.
  | waiting_for(JobId)  // The other engine is responsible for the delay.
  | job_hung            // The job is running, but has gone back or got no further.
  | job_overran         // The job is getting further, but has used up its time.
  | engine_frozen       // The engine neither starts the job nor waits for what holds it back.

pub table Verdict.needs_reset(self) -> Bool {
  :moving or :waiting_for(_)                  => false
  :job_hung or :job_overran or :engine_frozen => true
}

// The loss of a job that the verdict blames.
pub table Verdict.loss(self) -> Loss? {
  :job_hung                                    => :hung
  :job_overran                                 => :overran
  :moving or :waiting_for(_) or :engine_frozen => none
}

// Time is cut into periods of at least `patience`. The engines are only looked at if one of them
// has had the same first job for a whole period.
pub type Watchdog {
  pub readonly patience: Duration,
  pub readonly last_tick: Duration = 0s,
  // The watchdog's own clock, which times both periods and jobs. It leaves out the driver's pauses,
  // other than for an ordinary look.
  pub readonly clock: Duration = 0s,
  pub readonly ticks_to_skip: Size = 0,  // How many of the next ticks won't move that clock.
  period_start: Duration? = none,
  first_jobs: [JobId?; 2] = [none; 2],
  pub readonly sightings: [Sighting?; 2] = [none; 2],
  // Each is for the job in that engine's sighting, and only means something if that was running.
  trails: [Trail; 2] = [Trail {}; 2],
  // So is each of these, which is when that job's time counts from. It's the first tick after the
  // look that first saw it running, since the job may have started during that look's own poll.
  pub readonly timed_from: [Duration?; 2] = [none; 2],
}
  claim every method { @patience == old @patience }

// Says that the last look found this job running, and at least this far on.
pub spec fn Watchdog.saw_reach(self, engine: Engine, job: JobId, position: Position) -> Bool {
  @sightings[Int(engine)] is some(seen)
    and seen.job == job
    and seen.activity is :running(at)
    and at >= position
}

// The trail of a job that the last look found running.
pub spec fn Watchdog.trail(self, engine: Engine, job: JobId) -> Trail? {
  if @saw_running(engine, job) { @trails[Int(engine)] } else { none }
}

// Says that this job has been seen to go back, or would have if it were now at `position`.
pub spec fn Watchdog.sees_go_back(self, engine: Engine, job: JobId, position: Position) -> Bool {
  @trail(engine, job) is some(trail) and (trail.has_gone_back or position < trail.position)
}

// What the watchdog's clock would say after a tick at `now`.
pub spec fn Watchdog.clock_at(self, now: Duration) -> Duration {
  if @ticks_to_skip > 0 { @clock } else { @clock + (now - @last_tick) }
}

// Says that the last look found this job running, and that it has had its whole allowance once the
// watchdog's clock says `clock`.
pub spec fn Watchdog.has_timed(
  self,
  engine: Engine,
  job: JobId,
  allowance: Duration?,
  clock: Duration,
) -> Bool {
  from = @timed_from[Int(engine)] else clock
  @saw_running(engine, job) and allowance is some(time) and clock - from >= time
}

// Says that no job has been judged, though a job's time may have been started again.
pub spec fn Watchdog.has_same_sightings(self, was: Watchdog) -> Bool {
  @sightings == was.sightings and @trails == was.trails
}

// Says that there has been no tick since `was`.
pub spec fn Watchdog.has_same_time(self, was: Watchdog) -> Bool {
  @last_tick == was.last_tick and @clock == was.clock
}

// Says that nothing has been learned or forgotten about this engine.
pub spec fn Watchdog.is_same_for(self, engine: Engine, was: Watchdog) -> Bool {
  @sightings[Int(engine)] == was.sightings[Int(engine)]
    and @trails[Int(engine)] == was.trails[Int(engine)]
    and @timed_from[Int(engine)] == was.timed_from[Int(engine)]
}

pub fn Watchdog.new(patience: Duration) -> Watchdog { Watchdog { patience } }

// Returns whether it's time for a look, given each engine's first unfinished job.
pub fn Watchdog.tick(edit self, now: Duration, first_jobs: [JobId?; 2]) -> Bool {
  spec clock = (old self).clock_at(now)
  spec is_period_over = (old @period_start) is some(start) and clock - start >= (old @patience)
  spec is_same_job = any i in 0..2 {
    first_jobs[i] is not none and first_jobs[i] == (old @first_jobs)[i]
  }

  claim result == (is_period_over and is_same_job)

  // A period never starts before the last look, so looks are at least `patience` apart.
  claim if result {
    @period_start is none
  } else {
    @period_start == old @period_start or @period_start == clock
  }

  claim @sightings == old @sightings and @trails == old @trails
  claim @last_tick == now and @clock == clock
  claim @ticks_to_skip == max(old @ticks_to_skip - 1, 0)
  claim every i in 0..2 { @timed_from[i] == ((old @timed_from)[i] else clock) }

  // The driver can't tell how long a pause took, so none of the time around one counts.
  if @ticks_to_skip > 0 { @ticks_to_skip -= 1 } else { @clock += now - @last_tick }
  @last_tick = now
  for edit from in @timed_from {
    if from is none { from = @clock }
  }

  if @period_start is some(start) {
    if @clock - start < @patience { return false }
    for index, job in first_jobs {
      if job is not none and job == @first_jobs[index] {
        // The next tick starts the next period, so that time spent paused counts against no job.
        @period_start = none
        return true
      }
    }
  }

  @period_start = @clock
  @first_jobs = first_jobs
  false
}

// Call this if a look turns into a recovery. The next tick's time is read after this poll returns.
pub fn Watchdog.note_recovery(edit self) {
  claim identical(self, Watchdog { ..old self, ticks_to_skip: max(old @ticks_to_skip, 1) })

  @ticks_to_skip = max(@ticks_to_skip, 1)
}

// Call this if the engines are paused between two polls. The next tick's time may already have been
// read, and then the pause only shows in the one after.
pub fn Watchdog.note_pause(edit self) { @ticks_to_skip = 2 }

// Notes the position of the job that the last look found running. It's only judged at the next
// look.
pub fn Watchdog.follow(edit self, engine: Engine, position: Position) {
  edit trail = @trails[Int(engine)]
  if position < trail.position { trail.has_gone_back = true }
  trail.position = position
}

// `allowance` is how long the job may run, if there's any limit.
pub fn Watchdog.judge(
  edit self,
  engine: Engine,
  sighting: Sighting,
  allowance: Duration? = none,
) -> Verdict {
  spec by_looks = verdict((old @sightings)[Int(engine)], sighting)

  // A job that has gone back is hung, however far it has got since. One that isn't hung overruns
  // if it's still running when its time is up.
  claim result
    == if sighting.activity is :running(at) and (old self).sees_go_back(engine, sighting.job, at) {
      Verdict.job_hung
    } else if sighting.activity is :running(_)
        and by_looks is not :job_hung
        and (old self).has_timed(engine, sighting.job, allowance, @clock) {
          Verdict.job_overran
        } else {
          by_looks
        }

  // A running job's trail starts afresh from here.
  claim if sighting.activity is :running(position) { @trails[Int(engine)] == Trail { position } }

  // Its time is only kept from a look that saw this same run of it.
  claim if sighting.activity is :running(_) {
    @timed_from[Int(engine)]
      == if (old self).saw_running(engine, sighting.job) {
        (old @timed_from)[Int(engine)]
      } else {
        none
      }
  }

  claim @sightings[Int(engine)] == sighting
  claim @is_same_for(engine.other(), old self)

  is_followed = @saw_running(engine, sighting.job)
  earlier = replace(edit @sightings[Int(engine)], sighting)
  found = verdict(earlier, sighting)
  :running(position) = sighting.activity else return found
  @follow(engine, position)
  trail = replace(edit @trails[Int(engine)], Trail { position })
  if not is_followed {
    @restart_timing(engine)
    return found
  }

  if trail.has_gone_back or found is :job_hung { return :job_hung }
  from = @timed_from[Int(engine)] else @clock
  if allowance is some(time) and @clock - from >= time { :job_overran } else { found }
}

// The time of the engine's running job will count from the next tick.
pub fn Watchdog.restart_timing(edit self, engine: Engine) { @timed_from[Int(engine)] = none }

pub fn Watchdog.saw_running(self, engine: Engine, job: JobId) -> Bool {
  @sightings[Int(engine)] is some(seen) and seen.job == job and seen.activity is :running(_)
}

// Call this after a reset, or a job that's run again would seem to have gone backward.
pub fn Watchdog.forget(edit self, engine: Engine) { @sightings[Int(engine)] = none }

fn verdict(earlier: Sighting?, later: Sighting) -> Verdict {
  // A job that's waiting is never blamed, and doesn't cause a reset either.
  claim if later.activity is :waiting_for(_) {
    result is not :job_hung and not result.needs_reset()
  }

  // The looks alone blame a job exactly when it was running at both, and had got no further.
  claim (result is :job_hung)
    == (earlier is some(first)
      and first.job == later.job
      and first.activity is :running(from)
      and later.activity is :running(to)
      and to <= from)

  // An engine that stands still without waiting is always reset.
  claim if earlier == later and later.activity is not :waiting_for(_) { result.needs_reset() }

  // Any other is only reset if its job is hung.
  claim not result.needs_reset() or result is :job_hung or earlier == later

  before = if earlier is some(first) and first.job == later.job { first.activity } else { none }
  match later.activity {
    :waiting_for(job) => :waiting_for(job)
    :running(to) => if before is some(:running(from)) and to <= from { :job_hung } else { :moving }
    :idle | :ready => if before == later.activity { :engine_frozen } else { :moving }
  }
}
