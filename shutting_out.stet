// Shuts a program out. The engines are paused throughout, so that none of its jobs can start.

part of unhang

// Carries out the desktop's call, for a program that has jobs to withdraw.
fn Driver.evict(edit self, program: Program) -> Recovery? {
  Accelerator.pause()
  if not @collect() { return @shut_down([]) }
  @mark_shut_out(program)
  var lost = Map<JobId, Loss>()
  for engine in Engine.all {
    queue = @queues[Int(engine)]
    is_running = queue.sent > 0 and queue.read_position() is not none
    @add_shut_out_jobs(edit lost, engine, spares_first: is_running)
  }

  @add_readers(edit lost)
  @fail_jobs(lost)
  @watchdog.note_pause()
  @resume()
  none
}

// Counts an offence for each job that's blamed. Shuts out the programs that have had too many, and
// returns them.
fn Driver.charge_offences(edit self, findings: [Finding]) -> List<Program> {
  var offenders = List<Program>()
  for finding in findings {
    if finding.verdict.loss() is none { continue }
    if @mailboxes.note_offence(finding.program, @watchdog.last_tick) {
      @mark_shut_out(finding.program)
      offenders.push(finding.program)
    }
  }

  offenders
}

// A job that the program still has running gets its last patience from now.
fn Driver.mark_shut_out(edit self, program: Program) {
  @mailboxes.shut_out(program)
  for engine in Engine.all {
    if @queues[Int(engine)].entries.first()?.program == program { @watchdog.restart_timing(engine) }
  }
}

// Adds the engine's jobs whose programs are shut out, unless they're already lost.
fn Driver.add_shut_out_jobs(self, edit lost: Map<JobId, Loss>, engine: Engine, spares_first: Bool) {
  for index, entry in @queues[Int(engine)].entries {
    if index == 0 and spares_first { continue }
    if @mailboxes.is_shut_out(entry.program) and not lost.has(entry.id) {
      lost[entry.id] = :shut_out
    }
  }
}
