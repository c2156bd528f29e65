// A look, in which the driver pauses both engines and judges each one's first job. They stay paused
// through any recovery, so that no job can complete or start between being judged and being reset.

part of unhang

// Takes a look, and goes on to a recovery if that finds an engine stuck.
fn Driver.look_and_recover(edit self, now: Duration) -> Recovery? {
  proved require not @is_shut_down
  claim @is_shut_down == is_beyond_saving()
  claim @has_paused_once()

  // It all happens while the engines are paused, and after their completed jobs have been ended.
  claim before Driver.collect(_) { is_paused() }
  claim before Driver.look(_) { is_paused() and Driver.collect returned true }
  claim before Driver.shut_down(_, _) { is_paused() }
  claim before reset(stuck, _) {
    is_paused() and every finding in stuck { finding.verdict.needs_reset() }
  }

  // The queues that count from 0 again are those whose engines do.
  claim before Driver.catch_up(_, _, stuck, remedy) {
    is_paused() and every engine: Engine { resets(remedy, stuck, engine) == was_reset(engine) }
  }

  // Which jobs a reset has cut short is judged from this look, and not from an earlier one.
  claim before Driver.catch_up(driver, _, _, _) {
    every engine: Engine { driver.has_fresh_sighting(engine) }
  }

  claim @watchdog.stopwatch.has_same_time(old @watchdog.stopwatch)
  claim if result is none {
    @watchdog.stopwatch == old @watchdog.stopwatch
  } else {
    @is_shut_down or @watchdog.stopwatch.skips_recovery(old @watchdog.stopwatch)
  }

  claim every engine: Engine { @has_true_trail(old @watchdog, engine) }
  claim @is_accounted_for(old self, result, old @watchdog.stopwatch.time)

  Accelerator.pause()
  if not @collect() { return @shut_down([]) }
  prove every engine: Engine {
    every job: JobId {
      if (old self).queue(engine).jobs.has(job) {
        @queue(engine).jobs.has(job) or @outcome(job) == :finished
      }
    }
  }

  findings = @look()
  prove every finding in findings { @was_first(old self, finding) }
  if not findings.any(finding => finding.verdict.needs_reset()) {
    @resume()
    return none
  }

  spec looked = self
  prove every engine: Engine {
    every job: JobId {
      if @is_running(engine, job) { was_seen(engine, true) and @queue(engine).starts_with(job) }
    }
  }

  recovery = @recover(findings, now)
  prove every engine: Engine {
    every job: JobId {
      if (old self).queue(engine).jobs.has(job) {
        looked.queue(engine).jobs.has(job) or @outcome(job) == :finished
      }
    }
  }

  prove every engine: Engine {
    every job: JobId {
      if looked.is_running(engine, job) { @has_finished_before(old self, engine, job) }
    }
  }

  recovery
}

// Judges the first job of each engine that has been sent any.
fn Driver.look(edit self) -> List<Finding> {
  claim identical(self, Driver { ..old self, watchdog: @watchdog, attempts: @attempts })
  claim every engine: Engine { @has_fresh_sighting(engine) }
  claim every engine: Engine { @has_true_trail(old @watchdog, engine) }
  claim every finding in result {
    @is_about_first_job(finding)
      and (old self).has_grounds_for(finding, old @watchdog.stopwatch.time)
  }

  claim agree(result)

  Engine.all.filter_map(engine => @examine(engine))
}

fn Driver.examine(edit self, engine: Engine) -> Finding? {
  claim identical(self, Driver { ..old self, watchdog: @watchdog, attempts: @attempts })
  claim @watchdog.is_same_for(engine.other(), old @watchdog)
  claim @watchdog.stopwatch.has_same_time(old @watchdog.stopwatch)
  claim @has_fresh_sighting(engine) and @has_true_trail(old @watchdog, engine)
  claim if result is some(finding) {
    finding.engine == engine
      and @is_about_first_job(finding)
      and (old self).has_grounds_for(finding, old @watchdog.stopwatch.time)
  }

  queue = @queues[Int(engine)]
  activity = try queue.read_activity(@queues[Int(engine.other())])
  if activity is :running(_) { @attempts[Int(engine)] = none }
  first = queue.entries[0]
  allowance = @programs.conduct(first.program).allowance(@watchdog.patience)
  verdict = @watchdog.judge(engine, Sighting { job: first.id, activity }, allowance)
  Finding { engine, job: first.id, program: first.program, verdict }
}

spec fn Driver.is_about_first_job(self, finding: Finding) -> Bool {
  @queue(finding.engine).starts_with(finding.job)
    and @programs.owners.get(finding.job) == finding.program
}
