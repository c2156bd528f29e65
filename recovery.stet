// What the driver does when progress stops. The engines are paused throughout, so that no job can
// complete or start between being judged and being reset.

part of unhang

// An account of one reset, for the system's log. Programs get notices instead.
pub data Recovery {
  findings: List<Finding>,
  remedy: Remedy,
  lost: Size,
  kept: Size,
  shut_out: List<Program> = [],  // The programs that it shut out for their offences.
}

// Other packages may not print an account or a finding by its parts, so each has its own text.
Recovery is Shown {
  fn text(self) -> LogLine {
    Recovery { findings, remedy, lost, kept, shut_out } = self
    cost: LogLine = "lost: {lost}, kept: {kept}, shut_out: {shut_out}"
    "Recovery \{ findings: {findings}, remedy: {remedy}, {cost} \}"
  }
}

// What a busy engine's first job was found to be doing.
pub data Finding { engine: Engine, job: JobId, program: Program, verdict: Verdict }

Finding is Shown {
  fn text(self) -> LogLine {
    Finding { engine, job, program, verdict } = self
    "Finding \{ engine: {engine}, job: {job}, program: {program}, verdict: {verdict} \}"
  }
}

// From mildest to harshest.
pub type Remedy = engine_reset | chip_reset | shutdown

// A reset that was meant to get an engine to start a job.
type Attempt { job: JobId, remedy: Remedy }

spec fn Driver.is_about_first_job(self, finding: Finding) -> Bool {
  @queue(finding.engine).starts_with(finding.job)
    and @mailboxes.owners.get(finding.job) == finding.program
}

fn Driver.inspect(edit self) -> Recovery? {
  proved require not @is_shut_down
  claim @is_shut_down == is_beyond_saving()
  claim @has_paused_once()

  // It all happens while the engines are paused, and after their completed jobs have been ended.
  claim before Driver.collect(_) { is_paused() }
  claim before Driver.examine_both(_) { is_paused() and Driver.collect returned true }
  claim before Driver.shut_down(_, _) { is_paused() }
  claim before reset(stuck, _) {
    is_paused() and every finding in stuck { finding.verdict.needs_reset() }
  }

  // The queues that count from 0 again are those whose engines do.
  claim before Driver.recover(_, _, stuck, remedy) {
    is_paused() and every engine: Engine { resets(remedy, stuck, engine) == was_reset(engine) }
  }

  // Which jobs a reset has cut short is judged from this look, and not from an earlier one.
  claim before Driver.recover(driver, _, _, _) {
    every engine: Engine { driver.has_fresh_sighting(engine) }
  }

  claim @watchdog.has_same_time(old @watchdog)
  claim @is_shut_down
    or @watchdog.ticks_to_skip
      == max(old @watchdog.ticks_to_skip, if result is none { 0 } else { 1 })

  claim every engine: Engine { @has_true_trail(old @watchdog, engine) }
  claim @is_accounted_for(old self, result, old @watchdog.clock)

  Accelerator.pause()
  if not @collect() { return @shut_down([]) }
  spec collected = self
  prove every engine: Engine {
    every job: JobId {
      if (old self).queue(engine).jobs.has(job) {
        @queue(engine).jobs.has(job) or @outcome(job) == :finished
      }
    }
  }

  findings = @examine_both()
  prove every finding in findings { @was_first(old self, finding) }
  stuck = findings.filter(finding => finding.verdict.needs_reset())
  if stuck.is_empty() {
    @resume()
    return none
  }

  remedy = reset(stuck, @mildest_untried(stuck))
  if remedy == :shutdown { return @shut_down(findings) }
  shut_out = @charge_offences(findings)
  spec charged = self
  prove every engine: Engine {
    every job: JobId {
      if charged.is_running(engine, job) {
        was_seen(engine, true) and collected.queue(engine).starts_with(job)
      }
    }
  }

  lost = @recover(findings, stuck, remedy)
  @watchdog.note_recovery()
  @resume()

  prove every engine: Engine {
    every job: JobId {
      if (old self).queue(engine).jobs.has(job) {
        collected.queue(engine).jobs.has(job) or @outcome(job) == :finished
      }
    }
  }

  Recovery { findings, remedy, lost, kept: @unfinished(), shut_out }
}

// Catches up with a reset, and returns how many jobs it cost.
fn Driver.recover(edit self, findings: [Finding], stuck: [Finding], remedy: Remedy) -> Size {
  proved require agree(findings) and every finding in findings { @is_queued(finding.job) }
  claim never uses Accelerator
  claim @fails_with_cause(old self, findings) and @is_shut_down == old @is_shut_down

  // A job isn't run again if the reset cut it short after it may have overwritten its own input.
  claim every engine: Engine {
    every job: JobId {
      if resets(remedy, stuck, engine) and (old self).is_half_overwritten(engine, job) {
        @has_failed(job)
      }
    }
  }

  // No other job is interrupted.
  claim every job: JobId {
    if (old self).is_queued(job) and @outcome(job) == :failed(:interrupted) {
      any engine: Engine {
        resets(remedy, stuck, engine) and (old self).is_half_overwritten(engine, job)
      }
    }
  }

  // A shut-out program's job that isn't blamed fails as shut out, whatever it reads, unless it's
  // running on an engine that wasn't reset.
  claim every engine: Engine {
    every job: JobId {
      if (old self).queue(engine).jobs.has(job) and @is_barred(job) {
        @outcome(job) == :failed(blame(findings, job) else :shut_out)
          or ((old self).is_running(engine, job) and not resets(remedy, stuck, engine))
      }
    }
  }

  claim identical(@mailboxes.barred, old @mailboxes.barred)

  // A job that's run again won't be compared with its run before the reset. Any other still is.
  claim every engine: Engine {
    if resets(remedy, stuck, engine) {
      @watchdog.sightings[Int(engine)] is none
    } else {
      @watchdog.is_same_for(engine, old @watchdog)
    }
  }

  claim every engine: Engine {
    @queue(engine).completed
      == if resets(remedy, stuck, engine) { 0 } else { (old self).queue(engine).completed }
  }

  for finding in stuck {
    @attempts[Int(finding.engine)] = Attempt { job: finding.job, remedy }
  }

  reset_engines = Engine.all.filter(engine => resets(remedy, stuck, engine))
  lost = @find_losses(findings, reset_engines)
  @fail_jobs(lost)
  @restart(reset_engines)
  lost.size
}

fn resets(remedy: Remedy, stuck: [Finding], engine: Engine) -> Bool {
  remedy == :chip_reset or stuck.any(finding => finding.engine == engine)
}

// A reset can be acknowledged and still not help, and repeating it would never end the job.
fn Driver.mildest_untried(self, stuck: [Finding]) -> Remedy {
  tried = stuck.filter_map(finding => {
    attempt = try @attempts[Int(finding.engine)]
    if attempt.job == finding.job { attempt.remedy } else { none }
  })

  if tried.has(:chip_reset) { return :shutdown }
  if tried.has(:engine_reset) { :chip_reset } else { :engine_reset }
}

// Tries each remedy from `mildest` on, and returns the first that's acknowledged.
fn reset(stuck: [Finding], mildest: Remedy) -> Remedy {
  claim before Accelerator.reset_engine(engine) { stuck.any(finding => finding.engine == engine) }
  claim before Accelerator.reset_chip() {
    mildest == :chip_reset or Accelerator.reset_engine returned false
  }

  claim result == :shutdown
    or every engine: Engine { resets(result, stuck, engine) == was_reset(engine) }
  claim (result == :shutdown) == (mildest == :shutdown or Accelerator.reset_chip returned false)

  if mildest == :engine_reset and stuck.all(finding => Accelerator.reset_engine(finding.engine)) {
    return :engine_reset
  }

  if mildest != :shutdown and Accelerator.reset_chip() { :chip_reset } else { :shutdown }
}

// Works out which jobs a reset has cost. One that it cut short is run again, if that's safe.
fn Driver.find_losses(self, findings: [Finding], reset_engines: [Engine]) -> Map<JobId, Loss> {
  proved require agree(findings) and every finding in findings { @is_queued(finding.job) }
  claim @can_lose(result)
  claim every job: JobId {
    result.get(job) != :device_lost
      and (result.get(job) != :interrupted
        or any engine in reset_engines { @is_half_overwritten(engine, job) })
  }

  claim every engine in reset_engines {
    every job: JobId { not @is_half_overwritten(engine, job) or result.has(job) }
  }

  claim keeps_blame(result, findings)
  claim every job: JobId { result.get(job) != :shut_out or @is_barred(job) }
  claim every engine: Engine {
    every job: JobId {
      if @queue(engine).jobs.has(job) and @is_barred(job) {
        result.get(job) == (blame(findings, job) else :shut_out)
          or (@is_running(engine, job) and not reset_engines.has(engine))
      }
    }
  }

  var lost = culprits(findings)
  @add_shut_out_jobs(edit lost, :drawing, spares_first: @runs_on(:drawing, reset_engines))
  @add_shut_out_jobs(edit lost, :copying, spares_first: @runs_on(:copying, reset_engines))

  spec before = lost
  for done, engine in reset_engines {
    invariant every i in 0..done {
      every job: JobId {
        not @is_half_overwritten(reset_engines[i], job) or lost.has(job)
      }
    }

    invariant every job: JobId {
      lost.get(job) == before.get(job)
        or (not before.has(job)
          and lost.get(job) == :interrupted
          and any each in reset_engines { @is_half_overwritten(each, job) })
    }

    first = @queues[Int(engine)].entries.first() else continue
    if first.is_in_place and @watchdog.saw_running(engine, first.id) and not lost.has(first.id) {
      lost[first.id] = :interrupted
    }
  }

  @add_readers(edit lost)
  lost
}

// Returns whether the engine's first job was running at this look, and hasn't been cut short.
fn Driver.runs_on(self, engine: Engine, reset_engines: [Engine]) -> Bool {
  queue = @queues[Int(engine)]
  queue.sent > 0
    and @watchdog.saw_running(engine, queue.entries[0].id)
    and not reset_engines.has(engine)
}

// Says that the jobs that are lost as hung or as overrun are those that the findings blame for
// that.
spec fn keeps_blame(lost: Map<JobId, Loss>, findings: [Finding]) -> Bool {
  every job: JobId {
    (lost.get(job) == :hung) == (blame(findings, job) == :hung)
      and (lost.get(job) == :overran) == (blame(findings, job) == :overran)
  }
}

// Adds each job that needs a lost job's output.
fn Driver.add_readers(self, edit lost: Map<JobId, Loss>) {
  proved require every job: JobId {
    not lost.has(job) or (@is_queued(job) and lost[job] is not :input_lost(_))
  }

  claim @can_lose(lost)
  claim every job: JobId {
    lost.get(job) == (old lost).get(job)
      or (not (old lost).has(job) and lost.get(job) is some(:input_lost(_)))
  }

  links = @queues[0].links.into_list() + @queues[1].links.into_list()
  proof has_each_link(@queue(:drawing))
  proof has_each_link(@queue(:copying))

  losses.spread(edit lost, links)
}

fn Driver.restart(edit self, reset_engines: [Engine]) {
  proved require every engine: Engine { @queue(engine).sent == 0 }
  claim every engine: Engine {
    @queue(engine).completed
      == if reset_engines.has(engine) { 0 } else { (old self).queue(engine).completed }
  }

  claim every engine in reset_engines { @watchdog.sightings[Int(engine)] is none }
  claim every engine: Engine {
    reset_engines.has(engine) or @watchdog.is_same_for(engine, old @watchdog)
  }

  claim identical(self, Driver { ..old self, queues: @queues, watchdog: @watchdog })

  for engine in reset_engines {
    @queues[Int(engine)].restart()
    @watchdog.forget(engine)
  }
}

fn Driver.examine_both(edit self) -> List<Finding> {
  claim identical(self, Driver { ..old self, watchdog: @watchdog, attempts: @attempts })
  claim every engine: Engine { @has_fresh_sighting(engine) }
  claim every engine: Engine { @has_true_trail(old @watchdog, engine) }
  claim every finding in result {
    @is_about_first_job(finding) and (old self).has_grounds_for(finding, old @watchdog.clock)
  }

  claim agree(result)

  Engine.all.filter_map(engine => @examine(engine))
}

fn Driver.examine(edit self, engine: Engine) -> Finding? {
  claim identical(self, Driver { ..old self, watchdog: @watchdog, attempts: @attempts })
  claim @watchdog.is_same_for(engine.other(), old @watchdog)
  claim @watchdog.has_same_time(old @watchdog)
  claim @has_fresh_sighting(engine) and @has_true_trail(old @watchdog, engine)
  claim if result is some(finding) {
    finding.engine == engine
      and @is_about_first_job(finding)
      and (old self).has_grounds_for(finding, old @watchdog.clock)
  }

  queue = @queues[Int(engine)]
  activity = try queue.read_activity(@queues[Int(engine.other())])
  if activity is :running(_) { @attempts[Int(engine)] = none }
  first = queue.entries[0]
  allowance = @mailboxes.conduct(first.program).allowance(@watchdog.patience)
  verdict = @watchdog.judge(engine, Sighting { job: first.id, activity }, allowance)
  Finding { engine, job: first.id, program: first.program, verdict }
}

fn culprits(findings: [Finding]) -> Map<JobId, Loss> {
  proved require agree(findings)
  claim every job: JobId { result.get(job) == blame(findings, job) }

  var lost = Map<JobId, Loss>()
  for finding in findings {
    if finding.verdict.loss() is some(loss) { lost[finding.job] = loss }
  }

  lost
}

// Fails every job. The engines stay paused for good, so that none of those jobs can still run.
fn Driver.shut_down(edit self, take findings: List<Finding>) -> Recovery {
  proved require agree(findings) and every finding in findings { @is_queued(finding.job) }
  claim result.shut_out.is_empty() and identical(@mailboxes.barred, old @mailboxes.barred)
  claim @is_shut_down and result.remedy == :shutdown and result.findings == findings
  claim every job: JobId {
    spec loss: Loss = blame(findings, job) else :device_lost
    @outcome(job)
      == if (old self).is_queued(job) {
        some(Outcome.failed(loss))
      } else {
        (old self).outcome(job)
      }
  }

  var lost = culprits(findings)
  for queue in @queues { queue.add_all(edit lost, :device_lost) }
  @fail_jobs(lost)
  @is_shut_down = true
  Recovery { findings, remedy: :shutdown, lost: lost.size, kept: 0 }
}

// Says that these jobs haven't ended, and that no other job that hasn't reads the output of one.
spec fn Driver.can_lose(self, lost: Map<JobId, Loss>) -> Bool {
  (every job: JobId { not lost.has(job) or @is_queued(job) })
    and (every job: JobId {
      if lost.get(job) is some(:input_lost(source)) {
        @buffers.history.feeds(source, job) and lost.has(source)
      }
    })
    and every source: JobId {
      every reader: JobId {
        if lost.has(source) and @is_queued(reader) and @buffers.history.feeds(source, reader) {
          lost.has(reader)
        }
      }
    }
}

fn Driver.fail_jobs(edit self, lost: Map<JobId, Loss>) {
  proved require @can_lose(lost)
  claim @is_shut_down == old @is_shut_down
  claim every engine: Engine {
    @queue(engine).sent == 0 and @queue(engine).completed == (old self).queue(engine).completed
  }

  claim @buffers.history == old @buffers.history and @mailboxes.has_only_told(old @mailboxes)
  claim every job: JobId {
    @outcome(job)
      == if (old self).is_queued(job) and lost.has(job) {
        some(Outcome.failed(lost[job]))
      } else {
        (old self).outcome(job)
      }
  }

  var failed = @queues[0].withdraw(lost)
  failed.append(@queues[1].withdraw(lost))

  // The list has each lost job once, with its own program, both before and after the sort.
  prove every j in 0..failed.size {
    every i in 0..j { failed[i].id != failed[j].id }
  }

  prove every entry in failed {
    lost.has(entry.id)
      and (old self).is_queued(entry.id)
      and @mailboxes.owners.get(entry.id) == entry.program
  }

  failed.sort_by(entry => entry.id)
  prove every j in 0..failed.size {
    every i in 0..j { failed[i].id != failed[j].id }
  }

  prove every entry in failed {
    lost.has(entry.id)
      and (old self).is_queued(entry.id)
      and @mailboxes.owners.get(entry.id) == entry.program
  }

  prove every job: JobId {
    if lost.has(job) and (old self).is_queued(job) {
      any entry in failed { entry.id == job }
    }
  }

  for done, entry in failed {
    invariant @mailboxes.has_only_told(old @mailboxes)
    invariant every i in 0..failed.size {
      spec job = failed[i].id
      @mailboxes.outcomes.get(job) == if i < done { some(Outcome.failed(lost[job])) } else { none }
    }

    invariant every job: JobId {
      (lost.has(job) and (old self).is_queued(job))
        or @mailboxes.outcomes.get(job) == (old self).outcome(job)
    }

    @mailboxes.tell(entry.program, Notice { job: entry.id, outcome: :failed(lost[entry.id]) })
  }

  @buffers.spoil_outputs(lost)
  @buffers.restore_writers(:drawing, @queues[0].writes)
  @buffers.restore_writers(:copying, @queues[1].writes)
}

fn Driver.resume(edit self) {
  claim @is_rung()

  // The engines only resume once their rings have been rewritten.
  claim Accelerator.resume.calls.size == 1
  claim before Accelerator.write_packet(_, _, _) { not Accelerator.resume called }
  claim before Accelerator.ring_doorbell(_, _) { not Accelerator.resume called }

  claim identical(self, Driver { ..old self, queues: @queues })

  @fill_rings()

  // If all of a ring's jobs were withdrawn, nothing else would move its doorbell back.
  for edit queue in @queues { queue.ring_doorbell() }
  Accelerator.resume()
}
