// What `poll` and `shut_out` promise. Each promise is stated once, here, and is claimed both by the
// call and by the helpers that do its work. `was` is the driver as it was before the call.

part of unhang

// Says that a poll's account is true and whole. `time` is the stopwatch's, at that poll.
spec fn Driver.is_accounted_for(self, was: Driver, account: Recovery?, time: RunningTime) -> Bool {
  if account is some(recovery) {
    @fails_with_cause(was, recovery.findings)
      and @blames_rightly(was, recovery.findings, time)
      and @shuts_out_rightly(was, recovery)
      and (@is_shut_down or @starts_no_shut_out_job(was))
  } else {
    @has_done_no_harm(was)
  }
}

// Says that no job has failed, no program has been shut out, and nothing has been reset.
spec fn Driver.has_done_no_harm(self, was: Driver) -> Bool {
  (every job: JobId { @has_failed(job) == was.has_failed(job) })
    and @has_shut_out(was, [])
    and Accelerator.reset_engine never called
    and Accelerator.reset_chip never called
}

// Says that this program alone has been shut out, unless the driver has shut down. No job has been
// blamed or interrupted, and the watchdog has kept what it had seen.
spec fn Driver.has_only_shut_out(self, was: Driver, program: Program) -> Bool {
  @has_shut_out(was, if @is_shut_down { [] } else { [program] })
    and @fails_with_cause(was, [])
    and (every job: JobId {
      @outcome(job) != :failed(:interrupted) or was.has_failed(job)
    })
    and @watchdog.has_same_sightings(was.watchdog)
    and @watchdog.stopwatch.has_same_time(was.watchdog.stopwatch)
}

// Says that the jobs that the findings blame have failed, and that any other failure has a cause.
spec fn Driver.fails_with_cause(self, was: Driver, findings: [Finding]) -> Bool {
  @fails_as_blamed(was, findings) and @spares_the_rest(was)
}

// Says that the jobs that have failed as hung or as overrun since `was` are exactly those that the
// findings blame for that.
spec fn Driver.fails_as_blamed(self, was: Driver, findings: [Finding]) -> Bool {
  every job: JobId {
    spec outcome = if was.outcome(job) is none { @outcome(job) } else { none }
    (outcome == :failed(:hung)) == blames(findings, job, :job_hung)
      and (outcome == :failed(:overran)) == blames(findings, job, :job_overran)
  }
}

// Says that since `was`, jobs have only been lost with the device at a shutdown, only been
// interrupted if they can't be run again, and only failed as shut out if their program is.
spec fn Driver.spares_the_rest(self, was: Driver) -> Bool {
  every job: JobId {
    if was.outcome(job) is none {
      (@outcome(job) != :failed(:device_lost) or @is_shut_down)
        and (@outcome(job) != :failed(:interrupted) or was.buffers.history.is_in_place(job))
        and (@outcome(job) != :failed(:shut_out) or @is_owner_shut_out(job))
    }
  }
}

// Says that each finding is about the job that its engine had reached, and has grounds.
spec fn Driver.blames_rightly(self, was: Driver, findings: [Finding], time: RunningTime) -> Bool {
  every finding in findings {
    @was_first(was, finding) and was.has_grounds_for(finding, time)
  }
}

// Says that the finding names its job's engine and program, and that the job was the first that its
// engine hadn't completed.
spec fn Driver.was_first(self, was: Driver, finding: Finding) -> Bool {
  was.queue(finding.engine).jobs.has(finding.job)
    and was.programs.owners.get(finding.job) == finding.program
    and @has_finished_before(was, finding.engine, finding.job)
}

// Says that the jobs that were ahead of this one in `was` have all finished.
spec fn Driver.has_finished_before(self, was: Driver, engine: Engine, job: JobId) -> Bool {
  every earlier: JobId {
    if was.queue(engine).jobs.has(earlier) and earlier < job { @outcome(earlier) == :finished }
  }
}

// Says that a job is only called hung if it has gone back or got no further, and only overruns if
// it's still running, and has had all the time that its program is allowed.
spec fn Driver.has_grounds_for(self, finding: Finding, time: RunningTime) -> Bool {
  (finding.verdict is not :job_hung or is_seen_stuck(@watchdog, finding.engine, finding.job))
    and (finding.verdict is not :job_overran or @is_out_of_time(finding, time))
}

// Says that the engine's position register showed a running job, no further on than this one was at
// the last look, or else that this one has gone back since.
spec fn is_seen_stuck(watchdog: Watchdog, engine: Engine, job: JobId) -> Bool {
  any Accelerator.read(asked, register) returned bits {
    asked == engine
      and register == :position
      and device.position_from_bits(bits) is some(at)
      and (watchdog.saw_reach(engine, job, at) or watchdog.sees_go_back(engine, job, at))
  }
}

// Says that the engine's position register showed a running job, and that this one has been timed
// for its program's whole limit, or for a patience if its program is shut out.
spec fn Driver.is_out_of_time(self, finding: Finding, time: RunningTime) -> Bool {
  spec allowance = if @programs.was_shut_out(finding.program) {
    some(@watchdog.patience)
  } else {
    @programs.limits_of(finding.program).time
  }

  was_seen(finding.engine, true)
    and @watchdog.has_timed(finding.engine, finding.job, allowance, time)
}

// Says that the programs that have been shut out are those that the account names, each for an
// offence of its own.
spec fn Driver.shuts_out_rightly(self, was: Driver, recovery: Recovery) -> Bool {
  @has_shut_out(was, recovery.shut_out) and every program in recovery.shut_out {
    recovery.remedy != :shutdown and was.can_shut_out_for(recovery.findings, program)
  }
}

// Says that since `was`, these programs have been shut out, and no other has been, or been let in.
spec fn Driver.has_shut_out(self, was: Driver, programs: [Program]) -> Bool {
  every program: Program {
    @programs.was_shut_out(program) == (was.programs.was_shut_out(program) or programs.has(program))
  }
}

// Says that the program has a limit on offences, isn't shut out yet, and is blamed by a finding.
spec fn Driver.can_shut_out_for(self, findings: [Finding], program: Program) -> Bool {
  @programs.limits_of(program).offences is not none
    and not @programs.was_shut_out(program)
    and any finding in findings {
      finding.program == program and finding.verdict is (:job_hung | :job_overran)
    }
}

// Says that no job of a shut-out program is left to start, or to start again.
spec fn Driver.starts_no_shut_out_job(self, was: Driver) -> Bool {
  every job: JobId { not @is_owner_shut_out(job) or @cannot_start(was, job) }
}

// Says that if the job was queued in `was`, it has since finished, been blamed or failed as shut
// out. Or else this call has seen it running, and hasn't reset its engine.
spec fn Driver.cannot_start(self, was: Driver, job: JobId) -> Bool {
  every engine: Engine {
    not was.queue(engine).jobs.has(job)
      or @outcome(job) is some(:finished | :failed(:hung | :overran | :shut_out))
      or (was_seen(engine, true)
        and not was_reset(engine)
        and @has_finished_before(was, engine, job))
  }
}

// Says that this call has paused the engines once, and has resumed them with their rings ready,
// unless the driver has shut down.
spec fn Driver.has_paused_once(self) -> Bool {
  Accelerator.pause.calls.size == 1
    and if @is_shut_down { is_paused() } else { @is_rung() and Accelerator.resume.calls.size == 1 }
}
