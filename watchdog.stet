// Decides when to look at the engines, and what their registers say about who is at fault.

import ./device { Engine, Position }
import ./notices { JobId, Loss }
import ./stopwatch { RunningTime, Stopwatch }

// What an engine was doing about its first job, when the driver looked.
pub data Sighting { job: JobId, activity: Activity }

// A healthy engine is only `idle` or `ready` for a moment. Two looks could catch one each, so they
// mustn't be merged.
pub type Activity =
  | idle  // The job has to wait, but the engine hasn't begun to.
  | waiting_for(JobId)
  | ready  // Nothing holds the job back, and it hasn't started.
  | running(Position)

// Where a running job was last seen, at a look or a poll, and whether it has gone back since the
// last look.
pub data Trail { position: Position, has_gone_back: Bool = false }

// What's known of a job that the last look found running.
data Run {
  trail: Trail,
  // When its time counts from. That's the first tick after the look that first saw it running,
  // since the job may have started during that look's own poll.
  timed_from: RunningTime? = none,
}

// All that the watchdog remembers of an engine from the last look, if there has been one since the
// engine was reset.
data Watch { sighting: Sighting? = none, run: Run? = none }
  where (run is not none) == (sighting?.activity is some(:running(_)))

pub type Verdict =
  | moving              // It has got further since the last look, or this is the first.
  | waiting_for(JobId)  // The other engine is responsible for the delay.
  | job_hung            // The job is running, but has gone back or got no further.
  | job_overran         // The job is getting further, but has used up its time.
  | engine_frozen       // The engine neither starts the job nor waits for what holds it back.

pub table Verdict.needs_reset(self) -> Bool {
  :moving or :waiting_for(_)                  => false
  :job_hung or :job_overran or :engine_frozen => true
}

// The loss of a job that the verdict blames.
pub table Verdict.loss(self) -> Loss? {
  :job_hung                                    => :hung
  :job_overran                                 => :overran
  :moving or :waiting_for(_) or :engine_frozen => none
}

// Time is cut into periods of at least `patience`. The engines are only looked at if one of them
// has had the same first job for a whole period.
pub type Watchdog {
  pub readonly patience: Duration,
  pub readonly stopwatch: Stopwatch = Stopwatch(),
  period_start: RunningTime? = none,
  first_jobs: [JobId?; 2] = [none; 2],
  watches: [Watch; 2] = [Watch {}; 2],
}
  claim every method { @patience == old @patience }

// What the last look found, unless the engine has been reset since.
pub spec fn Watchdog.sighting(self, engine: Engine) -> Sighting? { @watches[Int(engine)].sighting }

spec fn Watchdog.run(self, engine: Engine) -> Run? { @watches[Int(engine)].run }

// Says that the last look found this job running, and at least this far on.
pub spec fn Watchdog.saw_reach(self, engine: Engine, job: JobId, position: Position) -> Bool {
  @sighting(engine) is some(seen)
    and seen.job == job
    and seen.activity is :running(at)
    and at >= position
}

// The trail of a job that the last look found running.
pub spec fn Watchdog.trail(self, engine: Engine, job: JobId) -> Trail? {
  if @saw_running(engine, job) { @run(engine)?.trail } else { none }
}

// Says that this job has been seen to go back, or would have if it were now at `position`.
pub spec fn Watchdog.sees_go_back(self, engine: Engine, job: JobId, position: Position) -> Bool {
  @trail(engine, job) is some(trail) and (trail.has_gone_back or position < trail.position)
}

// Says that the last look found this job running, and that it has had its whole allowance once the
// stopwatch says `time`.
pub spec fn Watchdog.has_timed(
  self,
  engine: Engine,
  job: JobId,
  allowance: Duration?,
  time: RunningTime,
) -> Bool {
  from = @run(engine)?.timed_from else time
  @saw_running(engine, job) and allowance is some(allowed) and time.value - from.value >= allowed
}

// Says that no job has been judged, though a job's time may have been started again.
pub spec fn Watchdog.has_same_sightings(self, was: Watchdog) -> Bool {
  every engine: Engine {
    @sighting(engine) == was.sighting(engine) and @run(engine)?.trail == was.run(engine)?.trail
  }
}

// Says that nothing has been learned or forgotten about this engine.
pub spec fn Watchdog.is_same_for(self, engine: Engine, was: Watchdog) -> Bool {
  @watches[Int(engine)] == was.watches[Int(engine)]
}

pub fn Watchdog.new(patience: Duration) -> Watchdog { Watchdog { patience } }

// Returns whether it's time for a look, given each engine's first unfinished job.
pub fn Watchdog.tick(edit self, now: Duration, first_jobs: [JobId?; 2]) -> Bool {
  spec time = (old @stopwatch).time_at(now)
  spec is_period_over =
    (old @period_start) is some(start) and time.value - start.value >= (old @patience)
  spec is_same_job = any i in 0..2 {
    first_jobs[i] is not none and first_jobs[i] == (old @first_jobs)[i]
  }

  claim result == (is_period_over and is_same_job)

  // A period never starts before the last look, so looks are at least `patience` apart.
  claim if result {
    @period_start is none
  } else {
    @period_start == old @period_start or @period_start == time
  }

  claim @has_same_sightings(old self)
  claim @stopwatch.has_ticked(old @stopwatch, now, has_recovered: false)
  claim every engine: Engine {
    if (old self).run(engine) is some(run) {
      @run(engine)?.timed_from == (run.timed_from else time)
    }
  }

  @stopwatch.tick(now)
  for edit watch in @watches {
    if edit watch.run is some(run) and run.timed_from is none { run.timed_from = @stopwatch.time }
  }

  if @period_start is some(start) {
    if @stopwatch.time.since(start) < @patience { return false }
    for index, job in first_jobs {
      if job is not none and job == @first_jobs[index] {
        // The next tick starts the next period, so that time spent paused counts against no job.
        @period_start = none
        return true
      }
    }
  }

  @period_start = @stopwatch.time
  @first_jobs = first_jobs
  false
}

// Call this if a look turns into a recovery.
pub fn Watchdog.note_recovery(edit self) {
  claim @stopwatch.skips_recovery(old @stopwatch)
  claim identical(self, Watchdog { ..old self, stopwatch: @stopwatch })

  @stopwatch.skip_recovery()
}

// Call this if the engines are paused to shut a program out.
pub fn Watchdog.note_shutting_out(edit self) { @stopwatch.skip_shutting_out() }

// Notes the position of the job that the last look found running. It's only judged at the next
// look.
pub fn Watchdog.follow(edit self, engine: Engine, position: Position) {
  edit run = @watches[Int(engine)].run else return
  run.trail = run.trail.extended_to(position)
}

fn Trail.extended_to(self, position: Position) -> Trail {
  Trail { position, has_gone_back: @has_gone_back or position < @position }
}

// `allowance` is how long the job may run, if there's any limit.
pub fn Watchdog.judge(
  edit self,
  engine: Engine,
  sighting: Sighting,
  allowance: Duration? = none,
) -> Verdict {
  spec by_looks = verdict((old self).sighting(engine), sighting)

  // A job that has gone back is hung, however far it has got since. One that isn't hung overruns
  // if it's still running when its time is up.
  claim result
    == if sighting.activity is :running(at) and (old self).sees_go_back(engine, sighting.job, at) {
      Verdict.job_hung
    } else if sighting.activity is :running(_)
        and by_looks is not :job_hung
        and (old self).has_timed(engine, sighting.job, allowance, @stopwatch.time) {
          Verdict.job_overran
        } else {
          by_looks
        }

  // A running job's trail starts afresh from here.
  claim if sighting.activity is :running(position) { @run(engine)?.trail == Trail { position } }

  // Its time is only kept from a look that saw this same run of it.
  claim if sighting.activity is :running(_) {
    @run(engine)?.timed_from
      == if (old self).saw_running(engine, sighting.job) {
        (old self).run(engine)?.timed_from
      } else {
        none
      }
  }

  claim @sighting(engine) == sighting
  claim @is_same_for(engine.other(), old self)

  edit watch = @watches[Int(engine)]
  found = verdict(watch.sighting, sighting)
  :running(position) = sighting.activity else {
    watch = Watch { sighting }
    return found
  }

  so_far = if watch.sighting?.job == sighting.job { watch.run } else { none }
  watch = Watch { sighting, run: Run { trail: Trail { position }, timed_from: so_far?.timed_from } }
  run = so_far else return found
  if run.trail.extended_to(position).has_gone_back or found is :job_hung { return :job_hung }
  used = @stopwatch.time.since(run.timed_from else @stopwatch.time)
  if allowance is some(allowed) and used >= allowed { :job_overran } else { found }
}

// The time of the engine's running job will count from the next tick.
pub fn Watchdog.restart_timing(edit self, engine: Engine) {
  edit run = @watches[Int(engine)].run else return
  run.timed_from = none
}

pub fn Watchdog.saw_running(self, engine: Engine, job: JobId) -> Bool {
  watch = @watches[Int(engine)]
  watch.run is not none and watch.sighting?.job == job
}

// Call this after a reset, or a job that's run again would seem to have gone backward.
pub fn Watchdog.forget(edit self, engine: Engine) { @watches[Int(engine)] = Watch {} }

fn verdict(earlier: Sighting?, later: Sighting) -> Verdict {
  // A job that's waiting is never blamed, and doesn't cause a reset either.
  claim if later.activity is :waiting_for(_) {
    result is not :job_hung and not result.needs_reset()
  }

  // The looks alone blame a job exactly when it was running at both, and had got no further.
  claim (result is :job_hung)
    == (earlier is some(first)
      and first.job == later.job
      and first.activity is :running(from)
      and later.activity is :running(to)
      and to <= from)

  // An engine that stands still without waiting is always reset.
  claim if earlier == later and later.activity is not :waiting_for(_) { result.needs_reset() }

  // Any other is only reset if its job is hung.
  claim not result.needs_reset() or result is :job_hung or earlier == later

  before = if earlier is some(first) and first.job == later.job { first.activity } else { none }
  match later.activity {
    :waiting_for(job) => :waiting_for(job)
    :running(to) => if before is some(:running(from)) and to <= from { :job_hung } else { :moving }
    :idle | :ready => if before == later.activity { :engine_frozen } else { :moving }
  }
}
