// How queued jobs are failed, whether by a recovery, a shutting out or a shutdown. The caller has
// paused the engines, and resumes them afterward, unless the driver has shut down.

part of unhang

fn culprits(findings: [Finding]) -> Map<JobId, Loss> {
  proved require agree(findings)
  claim every job: JobId { result.get(job) == blame(findings, job) }

  var lost = Map<JobId, Loss>()
  for finding in findings {
    if finding.verdict.loss() is some(loss) { lost[finding.job] = loss }
  }

  lost
}

// Adds the engine's jobs whose programs are shut out, unless they're already lost.
fn Driver.add_shut_out_jobs(self, edit lost: Map<JobId, Loss>, engine: Engine, spares_first: Bool) {
  spec entries = @queue(engine).entries
  claim every job: JobId {
    spec is_added = @queue(engine).jobs.has(job)
      and @is_owner_shut_out(job)
      and not (old lost).has(job)
      and not (spares_first and entries[0].id == job)
    lost.get(job) == if is_added { some(Loss.shut_out) } else { (old lost).get(job) }
  }

  for index, entry in @queues[Int(engine)].entries {
    invariant every i in Int(spares_first)..index {
      not @is_owner_shut_out(entries[i].id) or lost.has(entries[i].id)
    }

    invariant every job: JobId {
      lost.get(job) == (old lost).get(job)
        or (@queue(engine).jobs.has(job)
          and @is_owner_shut_out(job)
          and not (old lost).has(job)
          and not (spares_first and entries[0].id == job)
          and lost.get(job) == :shut_out)
    }

    if index == 0 and spares_first { continue }
    if @programs.is_shut_out(entry.program) and not lost.has(entry.id) {
      lost[entry.id] = :shut_out
    }
  }

  prove every job: JobId {
    if @queue(engine).jobs.has(job) and not (spares_first and entries[0].id == job) {
      any i in Int(spares_first)..entries.size { entries[i].id == job }
    }
  }
}

// Adds each job that needs a lost job's output.
fn Driver.add_readers(self, edit lost: Map<JobId, Loss>) {
  proved require every job: JobId {
    not lost.has(job) or (@is_queued(job) and lost[job] is not :input_lost(_))
  }

  claim @can_lose(lost)
  claim every job: JobId {
    lost.get(job) == (old lost).get(job)
      or (not (old lost).has(job) and lost.get(job) is some(:input_lost(_)))
  }

  links = @queues[Int(Engine.drawing)].links() + @queues[Int(Engine.copying)].links()
  losses.spread(edit lost, links)
}

// Says that these jobs haven't ended, and that no other job that hasn't reads the output of one.
spec fn Driver.can_lose(self, lost: Map<JobId, Loss>) -> Bool {
  (every job: JobId { not lost.has(job) or @is_queued(job) })
    and (every job: JobId {
      if lost.get(job) is some(:input_lost(source)) {
        @buffers.history.feeds(source, job) and lost.has(source)
      }
    })
    and every source: JobId {
      every reader: JobId {
        if lost.has(source) and @is_queued(reader) and @buffers.history.feeds(source, reader) {
          lost.has(reader)
        }
      }
    }
}

// Takes the lost jobs out of both queues, tells their programs, and spoils what they were to write.
fn Driver.fail_jobs(edit self, lost: Map<JobId, Loss>) {
  proved require @can_lose(lost)
  claim @is_shut_down == old @is_shut_down
  claim every engine: Engine {
    @queue(engine).sent == 0 and @queue(engine).completed == (old self).queue(engine).completed
  }

  claim @buffers.history == old @buffers.history and @programs.has_only_told(old @programs)
  claim every job: JobId {
    @outcome(job)
      == if (old self).is_queued(job) and lost.has(job) {
        some(Outcome.failed(lost[job]))
      } else {
        (old self).outcome(job)
      }
  }

  drawings = @queues[Int(Engine.drawing)].withdraw(lost)
  copies = @queues[Int(Engine.copying)].withdraw(lost)
  failed = merged(drawings, copies)
  prove every entry in failed {
    lost.has(entry.id)
      and (old self).is_queued(entry.id)
      and @programs.owners.get(entry.id) == entry.program
  }

  prove every job: JobId {
    if lost.has(job) and (old self).is_queued(job) {
      any entry in failed { entry.id == job }
    }
  }

  for done, entry in failed {
    invariant @programs.has_only_told(old @programs)
    invariant every i in 0..failed.size {
      spec job = failed[i].id
      @programs.outcomes.get(job) == if i < done { some(Outcome.failed(lost[job])) } else { none }
    }

    invariant every job: JobId {
      (lost.has(job) and (old self).is_queued(job))
        or @programs.outcomes.get(job) == (old self).outcome(job)
    }

    @programs.tell(entry.program, Notice { job: entry.id, outcome: :failed(lost[entry.id]) })
  }

  @buffers.spoil_outputs(
    lost,
    @queues[Int(Engine.drawing)].outputs,
    @queues[Int(Engine.copying)].outputs,
  )
}

fn Driver.resume(edit self) {
  claim @is_rung()

  // The engines only resume once their rings have been rewritten.
  claim Accelerator.resume.calls.size == 1
  claim before Accelerator.write_packet(_, _, _) { not Accelerator.resume called }
  claim before Accelerator.ring_doorbell(_, _) { not Accelerator.resume called }

  claim identical(self, Driver { ..old self, queues: @queues })

  @fill_rings()

  // If all of a ring's jobs were withdrawn, nothing else would move its doorbell back.
  for edit queue in @queues { queue.ring_doorbell() }
  Accelerator.resume()
}

// Fails every job. The engines stay paused for good, so that none of those jobs can still run.
fn Driver.shut_down(edit self, take findings: List<Finding>) -> Recovery {
  proved require agree(findings) and every finding in findings { @is_queued(finding.job) }
  claim result.shut_out.is_empty() and identical(@programs.shut_outs, old @programs.shut_outs)
  claim @is_shut_down and result.remedy == :shutdown and result.findings == findings
  claim every job: JobId {
    spec loss: Loss = blame(findings, job) else :device_lost
    @outcome(job)
      == if (old self).is_queued(job) {
        some(Outcome.failed(loss))
      } else {
        (old self).outcome(job)
      }
  }

  var lost = culprits(findings)
  for queue in @queues { queue.add_all(edit lost, :device_lost) }
  @fail_jobs(lost)
  @is_shut_down = true
  Recovery { findings, remedy: :shutdown, lost: lost.size, kept: 0 }
}
