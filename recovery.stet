// What the driver does when progress stops. The engines are paused throughout, so that no job can
// complete or start between being judged and being reset.

part of unhang

// An account of one reset, for the system's log. Programs get notices instead.
pub data Recovery { findings: List<Finding>, remedy: Remedy, lost: Size, kept: Size }

// What a busy engine's first job was found to be doing.
pub data Finding { engine: Engine, job: JobId, program: Program, verdict: Verdict }

// From mildest to harshest.
pub type Remedy = engine_reset | chip_reset | shutdown

// A reset that was meant to get an engine to start a job.
type Attempt { job: JobId, remedy: Remedy }

fn Driver.inspect(edit self) -> Recovery? {
  Accelerator.pause()
  if not @collect() { return @shut_down([]) }
  findings = Engine.all.filter_map(engine => @examine(engine))
  stuck = findings.filter(finding => finding.verdict.needs_reset())
  if stuck.is_empty() {
    @resume()
    return none
  }

  remedy = reset(stuck, @mildest_untried(stuck))
  var lost = culprits(findings)
  match remedy {
    :shutdown => return @shut_down(findings)
    :engine_reset => for finding in stuck { @restart(finding.engine, edit lost) }
    :chip_reset => for engine in Engine.all { @restart(engine, edit lost) }
  }

  for finding in stuck {
    @attempts[Int(finding.engine)] = Attempt { job: finding.job, remedy }
  }

  losses.spread(edit lost, @queues.flat_map(queue => queue.links.into_list()))
  @fail_jobs(lost)
  @resume()
  Recovery { findings, remedy, lost: lost.size, kept: @unfinished() }
}

// A reset can be acknowledged and still not help, and repeating it would never end the job.
fn Driver.mildest_untried(self, stuck: [Finding]) -> Remedy {
  tried = stuck.filter_map(finding => {
    attempt = try @attempts[Int(finding.engine)]
    if attempt.job == finding.job { attempt.remedy } else { none }
  })

  if tried.has(:chip_reset) { return :shutdown }
  if tried.has(:engine_reset) { :chip_reset } else { :engine_reset }
}

// Tries each remedy from `mildest` on, and returns the first that's acknowledged.
fn reset(stuck: [Finding], mildest: Remedy) -> Remedy {
  claim before Accelerator.reset_engine(engine) { stuck.any(finding => finding.engine == engine) }
  claim before Accelerator.reset_chip() {
    mildest == :chip_reset or Accelerator.reset_engine returned false
  }

  claim (result == :shutdown) == (mildest == :shutdown or Accelerator.reset_chip returned false)

  if mildest == :engine_reset and stuck.all(finding => Accelerator.reset_engine(finding.engine)) {
    return :engine_reset
  }

  if mildest != :shutdown and Accelerator.reset_chip() { :chip_reset } else { :shutdown }
}

// Catches up with an engine's reset. A job that it cut short is run again, if that's safe.
fn Driver.restart(edit self, engine: Engine, edit lost: Map<JobId, Loss>) {
  edit queue = @queues[Int(engine)]
  queue.restart()
  sighting = @watchdog.forget(engine) else return
  first = queue.entries.first() else return
  was_running = sighting.job == first.id and sighting.activity is :running(_)
  if was_running and first.is_in_place and not lost.has(first.id) { lost[first.id] = :interrupted }
}

fn Driver.examine(edit self, engine: Engine) -> Finding? {
  queue = @queues[Int(engine)]
  activity = try queue.read_activity(@queues[Int(engine.other())])
  if activity is :running(_) { @attempts[Int(engine)] = none }
  first = queue.entries[0]
  verdict = @watchdog.judge(engine, Sighting { job: first.id, activity })
  Finding { engine, job: first.id, program: first.program, verdict }
}

fn culprits(findings: [Finding]) -> Map<JobId, Loss> {
  hung = findings.filter(finding => finding.verdict is :job_hung)
  Map.of(hung, finding => (finding.job, Loss.hung))
}

// Fails every job. The engines stay paused for good, so that none of those jobs can still run.
fn Driver.shut_down(edit self, take findings: List<Finding>) -> Recovery {
  var lost = culprits(findings)
  for queue in @queues { queue.add_all(edit lost, :device_lost) }
  @fail_jobs(lost)
  @is_shut_down = true
  Recovery { findings, remedy: :shutdown, lost: lost.size, kept: 0 }
}

fn Driver.fail_jobs(edit self, lost: Map<JobId, Loss>) {
  claim @buffers.history == old @buffers.history
  claim every job: JobId {
    @outcome(job)
      == if (old self).is_queued(job) and lost.has(job) {
        some(Outcome.failed(lost[job]))
      } else {
        (old self).outcome(job)
      }
  }

  var failed = @queues[0].withdraw(lost)
  failed.append(@queues[1].withdraw(lost))
  prove every j in 0..failed.size {
    every i in 0..j { failed[i].id != failed[j].id }
  }

  prove every entry in failed {
    lost.has(entry.id)
      and (old self).is_queued(entry.id)
      and @mailboxes.owners.get(entry.id) == entry.program
  }

  failed.sort_by(entry => entry.id)
  prove every j in 0..failed.size {
    every i in 0..j { failed[i].id != failed[j].id }
  }

  prove every entry in failed {
    lost.has(entry.id)
      and (old self).is_queued(entry.id)
      and @mailboxes.owners.get(entry.id) == entry.program
  }

  prove every job: JobId {
    if lost.has(job) and (old self).is_queued(job) {
      any entry in failed { entry.id == job }
    }
  }

  for done, entry in failed {
    invariant @mailboxes.has_only_told(old @mailboxes)
    invariant every i in 0..failed.size {
      spec job = failed[i].id
      @mailboxes.outcomes.get(job) == if i < done { some(Outcome.failed(lost[job])) } else { none }
    }

    invariant every job: JobId {
      (lost.has(job) and (old self).is_queued(job))
        or @mailboxes.outcomes.get(job) == (old self).outcome(job)
    }

    @mailboxes.tell(entry.program, Notice { job: entry.id, outcome: :failed(lost[entry.id]) })
  }

  @buffers.spoil_outputs(lost)
}

fn Driver.resume(edit self) {
  @fill_rings()

  // If all of a ring's jobs were withdrawn, nothing else would move its doorbell back.
  for queue in @queues { queue.ring_doorbell() }
  Accelerator.resume()
}
