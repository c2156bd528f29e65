// Resets the engines that a look found stuck, and works out which jobs that costs.

part of unhang

// A reset that was meant to get an engine to start a job.
type Attempt { job: JobId, remedy: Remedy }

// Resets as little as frees the stuck engines, and then resumes them. If no reset does, it shuts
// down.
fn Driver.recover(edit self, take findings: List<Finding>, now: Duration) -> Recovery {
  proved require not @is_shut_down
  proved require agree(findings) and every finding in findings { @is_queued(finding.job) }
  claim result.findings == findings and @is_shut_down == reset returned :shutdown
  claim @fails_with_cause(old self, findings) and @shuts_out_rightly(old self, result)
  claim if @is_shut_down {
    Accelerator.resume never called
  } else {
    @is_rung() and Accelerator.resume.calls.size == 1
  }

  // A shut-out program's job only outlasts it by running on an engine that wasn't reset.
  claim @is_shut_down or every engine: Engine {
    every job: JobId {
      if (old self).queue(engine).jobs.has(job) and @is_owner_shut_out(job) {
        @outcome(job) is some(:failed(:hung | :overran | :shut_out))
          or ((old self).is_running(engine, job) and not was_reset(engine))
      }
    }
  }

  claim @watchdog.stopwatch.has_same_time(old @watchdog.stopwatch)
  claim @is_shut_down or @watchdog.stopwatch.skips_recovery(old @watchdog.stopwatch)
  claim every engine: Engine {
    every job: JobId {
      spec trail = @watchdog.trail(engine, job)
      trail is none or trail == (old @watchdog).trail(engine, job)
    }
  }

  stuck = findings.filter(finding => finding.verdict.needs_reset())
  remedy = reset(stuck, @mildest_untried(stuck))
  if remedy == :shutdown { return @shut_down(findings) }
  shut_out = @charge_offences(findings, now)
  lost = @catch_up(findings, stuck, remedy)
  @watchdog.note_recovery()
  @resume()
  Recovery { findings, remedy, lost, kept: @unfinished(), shut_out }
}

// Catches up with a reset, and returns how many jobs it cost.
fn Driver.catch_up(edit self, findings: [Finding], stuck: [Finding], remedy: Remedy) -> Size {
  proved require agree(findings) and every finding in findings { @is_queued(finding.job) }
  claim never uses Accelerator
  claim @fails_with_cause(old self, findings) and @is_shut_down == old @is_shut_down

  // A job isn't run again if the reset cut it short after it may have overwritten its own input.
  claim every engine: Engine {
    every job: JobId {
      if resets(remedy, stuck, engine) and (old self).is_half_overwritten(engine, job) {
        @has_failed(job)
      }
    }
  }

  // No other job is interrupted.
  claim every job: JobId {
    if (old self).is_queued(job) and @outcome(job) == :failed(:interrupted) {
      any engine: Engine {
        resets(remedy, stuck, engine) and (old self).is_half_overwritten(engine, job)
      }
    }
  }

  // A shut-out program's job that isn't blamed fails as shut out, whatever it reads, unless it's
  // running on an engine that wasn't reset.
  claim every engine: Engine {
    every job: JobId {
      if (old self).queue(engine).jobs.has(job) and @is_owner_shut_out(job) {
        @outcome(job) == :failed(blame(findings, job) else :shut_out)
          or ((old self).is_running(engine, job) and not resets(remedy, stuck, engine))
      }
    }
  }

  claim identical(@programs.shut_outs, old @programs.shut_outs)

  // A job that's run again won't be compared with its run before the reset. Any other still is.
  claim every engine: Engine {
    if resets(remedy, stuck, engine) {
      @watchdog.sighting(engine) is none
    } else {
      @watchdog.is_same_for(engine, old @watchdog)
    }
  }

  claim every engine: Engine {
    @queue(engine).completed
      == if resets(remedy, stuck, engine) { 0 } else { (old self).queue(engine).completed }
  }

  for finding in stuck {
    @attempts[Int(finding.engine)] = Attempt { job: finding.job, remedy }
  }

  reset_engines = Engine.all.filter(engine => resets(remedy, stuck, engine))
  lost = @find_losses(findings, reset_engines)
  @fail_jobs(lost)
  @restart(reset_engines)
  lost.size
}

fn resets(remedy: Remedy, stuck: [Finding], engine: Engine) -> Bool {
  remedy == :chip_reset or stuck.any(finding => finding.engine == engine)
}

// A reset can be acknowledged and still not help, and repeating it would never end the job.
fn Driver.mildest_untried(self, stuck: [Finding]) -> Remedy {
  tried = stuck.filter_map(finding => {
    attempt = try @attempts[Int(finding.engine)]
    if attempt.job == finding.job { attempt.remedy } else { none }
  })

  if tried.has(:chip_reset) { return :shutdown }
  if tried.has(:engine_reset) { :chip_reset } else { :engine_reset }
}

// Tries each remedy from `mildest` on, and returns the first that's acknowledged.
fn reset(stuck: [Finding], mildest: Remedy) -> Remedy {
  claim before Accelerator.reset_engine(engine) { stuck.any(finding => finding.engine == engine) }
  claim before Accelerator.reset_chip() {
    mildest == :chip_reset or Accelerator.reset_engine returned false
  }

  claim result == :shutdown
    or every engine: Engine { resets(result, stuck, engine) == was_reset(engine) }
  claim (result == :shutdown) == (mildest == :shutdown or Accelerator.reset_chip returned false)

  if mildest == :engine_reset and stuck.all(finding => Accelerator.reset_engine(finding.engine)) {
    return :engine_reset
  }

  if mildest != :shutdown and Accelerator.reset_chip() { :chip_reset } else { :shutdown }
}

// Works out which jobs a reset has cost. One that it cut short is run again, if that's safe.
fn Driver.find_losses(self, findings: [Finding], reset_engines: [Engine]) -> Map<JobId, Loss> {
  proved require agree(findings) and every finding in findings { @is_queued(finding.job) }
  claim @can_lose(result)
  claim every job: JobId {
    result.get(job) != :device_lost
      and (result.get(job) != :interrupted
        or any engine in reset_engines { @is_half_overwritten(engine, job) })
  }

  claim every engine in reset_engines {
    every job: JobId { not @is_half_overwritten(engine, job) or result.has(job) }
  }

  claim keeps_blame(result, findings)
  claim every job: JobId { result.get(job) != :shut_out or @is_owner_shut_out(job) }
  claim every engine: Engine {
    every job: JobId {
      if @queue(engine).jobs.has(job) and @is_owner_shut_out(job) {
        result.get(job) == (blame(findings, job) else :shut_out)
          or (@is_running(engine, job) and not reset_engines.has(engine))
      }
    }
  }

  var lost = culprits(findings)
  @add_shut_out_jobs(edit lost, :drawing, spares_first: @runs_on(:drawing, reset_engines))
  @add_shut_out_jobs(edit lost, :copying, spares_first: @runs_on(:copying, reset_engines))

  spec before = lost
  for done, engine in reset_engines {
    invariant every i in 0..done {
      every job: JobId {
        not @is_half_overwritten(reset_engines[i], job) or lost.has(job)
      }
    }

    invariant every job: JobId {
      lost.get(job) == before.get(job)
        or (not before.has(job)
          and lost.get(job) == :interrupted
          and any each in reset_engines { @is_half_overwritten(each, job) })
    }

    first = @queues[Int(engine)].entries.first() else continue
    if first.is_in_place and @watchdog.saw_running(engine, first.id) and not lost.has(first.id) {
      lost[first.id] = :interrupted
    }
  }

  @add_readers(edit lost)
  lost
}

// Returns whether the engine's first job was running at this look, and hasn't been cut short.
fn Driver.runs_on(self, engine: Engine, reset_engines: [Engine]) -> Bool {
  queue = @queues[Int(engine)]
  queue.sent > 0
    and @watchdog.saw_running(engine, queue.entries[0].id)
    and not reset_engines.has(engine)
}

// Says that the jobs that are lost as hung or as overrun are those that the findings blame for
// that.
spec fn keeps_blame(lost: Map<JobId, Loss>, findings: [Finding]) -> Bool {
  every job: JobId {
    (lost.get(job) == :hung) == (blame(findings, job) == :hung)
      and (lost.get(job) == :overran) == (blame(findings, job) == :overran)
  }
}

fn Driver.restart(edit self, reset_engines: [Engine]) {
  proved require every engine: Engine { @queue(engine).sent == 0 }
  claim every engine: Engine {
    @queue(engine).completed
      == if reset_engines.has(engine) { 0 } else { (old self).queue(engine).completed }
  }

  claim every engine in reset_engines { @watchdog.sighting(engine) is none }
  claim every engine: Engine {
    reset_engines.has(engine) or @watchdog.is_same_for(engine, old @watchdog)
  }

  claim identical(self, Driver { ..old self, queues: @queues, watchdog: @watchdog })

  for engine in reset_engines {
    @queues[Int(engine)].restart()
    @watchdog.forget(engine)
  }
}
