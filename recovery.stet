// What the driver does when progress stops. The engines are paused throughout, so that no job can
// complete or start between being judged and being reset.

part of unhang

// An account of one reset, for the system's log. Programs get notices instead.
pub data Recovery { findings: List<Finding>, remedy: Remedy, lost: Size, kept: Size }

// What a busy engine's first job was found to be doing.
pub data Finding { engine: Engine, job: JobId, program: Program, verdict: Verdict }

// From mildest to harshest.
pub type Remedy = engine_reset | shutdown

fn Driver.inspect(edit self) -> Recovery? {
  Accelerator.pause()
  if not @collect() { return @shut_down([]) }
  findings = Engine.all.filter_map(engine => @examine(engine))
  stuck = findings.filter(finding => finding.verdict.needs_reset())
  if stuck.is_empty() {
    @resume()
    return none
  }

  if not stuck.all(finding => Accelerator.reset_engine(finding.engine)) {
    return @shut_down(findings)
  }

  var lost = culprits(findings)
  for finding in stuck {
    @queues[Int(finding.engine)].restart()
    @watchdog.forget(finding.engine)
  }

  losses.spread(edit lost, @queues.flat_map(queue => queue.links.into_list()))
  @fail_jobs(lost)
  @resume()
  Recovery { findings, remedy: :engine_reset, lost: lost.size, kept: @unfinished() }
}

fn Driver.examine(edit self, engine: Engine) -> Finding? {
  queue = @queues[Int(engine)]
  activity = try queue.read_activity(@queues[Int(engine.other())])
  first = queue.entries[0]
  verdict = @watchdog.judge(engine, Sighting { job: first.id, activity })
  Finding { engine, job: first.id, program: first.program, verdict }
}

fn culprits(findings: [Finding]) -> Map<JobId, Loss> {
  hung = findings.filter(finding => finding.verdict is :job_hung)
  Map.of(hung, finding => (finding.job, Loss.hung))
}

// Fails every job. The engines stay paused for good, so that none of those jobs can still run.
fn Driver.shut_down(edit self, take findings: List<Finding>) -> Recovery {
  var lost = culprits(findings)
  for queue in @queues {
    for entry in queue.entries {
      if not lost.has(entry.id) { lost[entry.id] = :device_lost }
    }
  }

  @fail_jobs(lost)
  @is_shut_down = true
  Recovery { findings, remedy: :shutdown, lost: lost.size, kept: 0 }
}

fn Driver.fail_jobs(edit self, lost: Map<JobId, Loss>) {
  var failed = List<Entry>()
  for edit queue in @queues { failed.append(queue.withdraw(lost)) }
  failed.sort_by(entry => entry.id)
  for entry in failed { @end(entry, :failed(lost[entry.id])) }
  @buffers.spoil_outputs(lost)
}

fn Driver.resume(edit self) {
  @fill_rings()

  // If all of a ring's jobs were withdrawn, nothing else would move its doorbell back.
  for queue in @queues { queue.ring_doorbell() }
  Accelerator.resume()
}
