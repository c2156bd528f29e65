// Shuts a program out. The engines are paused throughout, so that none of its jobs can start.

part of unhang

// Carries out the desktop's call, for a program that has jobs to withdraw.
fn Driver.pause_and_shut_out(edit self, program: Program) -> Recovery? {
  proved require not @is_shut_down
  claim @is_shut_down == (result is not none)
    and @is_shut_down == Queue.read_completed returned none
  claim @has_paused_once()

  // It all happens while the engines are paused, and after their completed jobs have been ended.
  claim before Driver.collect(_) { is_paused() }
  claim before Queue.read_position(_) { is_paused() and Driver.collect returned true }
  claim before Driver.fail_jobs(_, _) { is_paused() }

  claim @has_only_shut_out(old self, program)
  claim @is_shut_down or @starts_no_shut_out_job(old self)
  claim @is_shut_down or @watchdog.stopwatch.skips == :next_two_gaps

  Accelerator.pause()
  if not @collect() { return @shut_down([]) }
  spec collected = self
  @mark_shut_out(program)
  var lost = Map<JobId, Loss>()
  @add_shut_out_jobs(edit lost, :drawing, spares_first: @read_is_running(:drawing))
  @add_shut_out_jobs(edit lost, :copying, spares_first: @read_is_running(:copying))
  prove every engine: Engine {
    every job: JobId {
      if collected.queue(engine).jobs.has(job) and @is_owner_shut_out(job) {
        lost.get(job) == :shut_out
          or (was_seen(engine, true) and collected.queue(engine).starts_with(job))
      }
    }
  }

  @add_readers(edit lost)
  @fail_jobs(lost)
  @watchdog.note_shutting_out()
  @resume()

  none
}

fn Driver.read_is_running(self, engine: Engine) -> Bool { @queues[Int(engine)].read_is_running() }

// Counts an offence for each job that's blamed, dated by the poll's reading `now`. Shuts out the
// programs that have had too many, and returns them.
fn Driver.charge_offences(edit self, findings: [Finding], now: Duration) -> List<Program> {
  claim @has_only_changed_conduct(old self) and @has_shut_out(old self, result)
  claim every program in result { (old self).can_shut_out_for(findings, program) }

  var offenders = List<Program>()
  for finding in findings {
    invariant @has_only_changed_conduct(old self) and @has_shut_out(old self, offenders)

    if finding.verdict.loss() is none { continue }
    if @programs.note_offence(finding.program, now) {
      @mark_shut_out(finding.program)
      offenders.push(finding.program)
    }
  }

  offenders
}

// A job that the program still has running gets its last patience from now.
fn Driver.mark_shut_out(edit self, program: Program) {
  claim @has_only_changed_conduct(old self) and @has_shut_out(old self, [program])

  @programs.shut_out(program)
  for engine in Engine.all {
    if @queues[Int(engine)].entries.first()?.program == program { @watchdog.restart_timing(engine) }
  }
}

// Says that no job has ended or been judged since `was`.
spec fn Driver.has_only_changed_conduct(self, was: Driver) -> Bool {
  identical(self, Driver { ..was, programs: @programs, watchdog: @watchdog })
    and identical(@programs.outcomes, was.programs.outcomes)
    and @watchdog.has_same_sightings(was.watchdog)
}
