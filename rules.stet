// The driver's state, and the rules that every call is proved to keep, whatever the registers say.

part of unhang

// It's unique because a copy would write to the same rings, and end the same jobs again.
pub unique type Driver {
  watchdog: Watchdog,
  queues: [Queue; 2] = [Queue(:drawing), Queue(:copying)],
  programs: Programs = Programs(),
  buffers: Buffers = Buffers(),
  next_id: JobId = 1,
  attempts: [Attempt?; 2] = [none; 2],
  is_shut_down: Bool = false,
}
  claim Int(@next_id) == @buffers.history.jobs.size + 1
  claim every engine: Engine { @queue(engine).engine == engine }

  // Each job that was accepted is owed a notice.
  claim every job: JobId { @programs.owners.has(job) == @buffers.history.has(job) }

  // An engine's queue holds exactly those of its jobs that haven't ended.
  claim every engine: Engine {
    every job: JobId {
      @queue(engine).jobs.has(job)
        == (@buffers.history.is_on(job, engine) and @outcome(job) is none)
    }
  }

  // Each of them is still as it was submitted.
  claim every engine: Engine {
    every job: JobId {
      if @queue(engine).jobs.get(job) is some(entry) {
        @programs.owners.get(job) == entry.program
          and @buffers.history.jobs[Int(job) - 1].commands == entry.commands
          and @buffers.history.is_in_place(job) == entry.is_in_place
      }
    }
  }

  // Nothing runs on a failed job's output. Every job that reads it has failed too, and a buffer is
  // spoiled exactly when its source has failed, which is what fails the readers still to come.
  claim every source: JobId {
    every reader: JobId {
      if @buffers.history.feeds(source, reader) and @has_failed(source) { @has_failed(reader) }
    }
  }

  claim every buffer: Buffer {
    @buffers.is_spoiled(buffer) == @has_failed(@buffers.source_of(buffer))
  }

  // A refill falls back on a job that does write the buffer, and hasn't failed.
  claim every buffer: Buffer {
    spec job = @buffers.sound_writer(buffer)
    job == no_job or (@buffers.history.writes(job, buffer) and not @has_failed(job))
  }

  // No later job is still to write it, so none can tear what a new reader gets.
  claim every buffer: Buffer {
    every job: JobId {
      if @is_queued(job)
          and @buffers.users(buffer).has(job)
          and @buffers.history.writes(job, buffer) {
        job <= @buffers.sound_writer(buffer)
      }
    }
  }

  // A job only fails with `input_lost` if it does read that job's output, and that job has failed.
  claim every job: JobId {
    if @outcome(job) is some(:failed(:input_lost(source))) {
      @buffers.history.feeds(source, job) and @has_failed(source)
    }
  }

  // An engine's jobs finish in order.
  claim every job: JobId { @outcome(job) != :finished or not @has_unfinished_ahead(job) }

  // A job only finishes after all that it must follow have ended, so none of those can still fail.
  claim every earlier: JobId {
    every later: JobId {
      if @buffers.history.must_follow(earlier, later) and @outcome(later) == :finished {
        not @is_queued(earlier)
      }
    }
  }

  // Until then, it waits for those on the other engine.
  claim every engine: Engine {
    every later: JobId {
      if @queue(engine).jobs.get(later) is some(entry) {
        no_job <= entry.after < later and every earlier: JobId {
          if @buffers.history.must_follow(earlier, later)
              and @queue(engine.other()).jobs.has(earlier) {
            earlier <= entry.after
          }
        }
      }
    }
  }

  // Each packet in a ring has that wait, as a wrapped number that's close enough to compare
  // rightly.
  claim every engine: Engine { @queue(engine).waits_rightly_for(@queue(engine.other())) }

  // The sources say whose output each queued job reads.
  claim every engine: Engine {
    every source: JobId {
      every reader: JobId {
        @queue(engine).sources.has(reader, source)
          == (@queue(engine).jobs.has(reader) and @buffers.history.feeds(source, reader))
      }
    }
  }

  // The outputs say which buffers each queued job fills.
  claim every engine: Engine {
    every job: JobId {
      every buffer: Buffer {
        @queue(engine).outputs.has(job, buffer)
          == (@queue(engine).jobs.has(job) and @buffers.history.writes(job, buffer))
      }
    }
  }

  // A shutdown leaves no job without an end.
  claim if @is_shut_down {
    every job: JobId { not @buffers.history.has(job) or @outcome(job) is not none }
  }

  // Once a job has ended, its outcome never changes.
  claim every method {
    every job: JobId {
      (old self).outcome(job) is none or @outcome(job) == (old self).outcome(job)
    }
  }

  // Unless the driver has shut down, the engines are left to run just the packets that were sent.
  claim every pub method { @is_shut_down or @is_rung() or not (old self).is_rung() }

  // A shutdown is for good.
  claim every method { @is_shut_down or not old @is_shut_down }

  // The watchdog keeps the patience that the caller chose, and only two calls touch the rest of it.
  claim every method { @watchdog.patience == old @watchdog.patience }
  claim every pub method except [poll, shut_out] { identical(@watchdog, old @watchdog) }

  // Nothing else ends a job.
  claim every pub method except [submit, poll, shut_out] {
    identical(@programs.outcomes, old @programs.outcomes)
  }

  // Nothing else changes whose output a buffer holds, so a failure that was cleared can't come
  // back.
  claim every method except [submit, refill, forget_buffer] {
    every buffer: Buffer {
      @buffers.source_of(buffer) == (old @buffers).source_of(buffer)
    }
  }

  // Nothing else changes which jobs have been queued with a buffer.
  claim every method except [submit, forget_buffer] {
    every buffer: Buffer { @buffers.users(buffer) == (old @buffers).users(buffer) }
  }

  // Nothing else adds a job, takes a notice or closes a program.
  claim every method except [submit] {
    @buffers.history == old @buffers.history and identical(@programs.owners, old @programs.owners)
  }

  claim every method except [next_notice] { identical(@programs.taken, old @programs.taken) }
  claim every method except [close_program] { identical(@programs.closed, old @programs.closed) }

  // Nothing else changes a program's limits, shuts one out or lets it back in.
  claim every method except [open_program] { identical(@programs.limits, old @programs.limits) }
  claim every pub method except [open_program, poll, shut_out] {
    identical(@programs.shut_outs, old @programs.shut_outs)
  }

// The accelerator is only reached through the functions whose claims say what they do to it.
claim never uses Accelerator.write_packet except [Queue.write]
claim never uses Accelerator.ring_doorbell except [Queue.ring_doorbell]
claim never uses Accelerator except [Driver.submit, Driver.poll, Driver.shut_out]

// Take any packet in a ring, and suppose that the other engine has completed `done` more packets
// than the driver knows of.
pub proof fn a_job_starts_only_when_it_should(
  driver: Driver,
  engine: Engine,
  index: Size,
  done: Size,
) {
  spec history = driver.buffers.history
  spec other = driver.queue(engine.other())

  require index < driver.queue(engine).sent and done <= other.sent

  spec job = driver.queue(engine).entries[index].id
  spec packet = driver.queue(engine).packet(index)
  spec may_start = if packet.wait is some(target) {
    other.completed.plus(done).has_reached(target)
  } else {
    true
  }

  // It's for a job that hasn't ended, and none of that job's inputs has been lost.
  claim history.is_on(job, engine) and history.jobs[Int(job) - 1].commands == packet.commands
  claim driver.outcome(job) is none
  claim every source: JobId {
    not history.feeds(source, job) or not driver.has_failed(source)
  }

  // The packets ahead of it are for all of its engine's earlier jobs that haven't ended.
  claim every earlier: JobId {
    (history.is_on(earlier, engine) and earlier < job and driver.outcome(earlier) is none)
      == any i in 0..index { driver.queue(engine).entries[i].id == earlier }
  }

  // Its wait holds it back until the other engine has completed all that it must follow.
  claim every i in done..other.entries.size {
    not (may_start and history.must_follow(other.entries[i].id, job))
  }

  // It's only held back for an earlier job, so two engines can't wait for each other.
  claim may_start or (done < other.sent and other.entries[done].id < job)

  spec after = driver.queue(engine).entries[index].after
  prove driver.queue(engine).waits_rightly_for(other)
  prove driver.queue(engine).jobs.has(job)
  window.right_waits_compare_rightly(other.window(), packet.wait, after, done)
}

spec fn Driver.queue(self, engine: Engine) -> Queue { @queues[Int(engine)] }

spec fn Driver.is_rung(self) -> Bool { @queue(:drawing).is_rung() and @queue(:copying).is_rung() }

// Says that this call has paused the engines, and hasn't resumed them.
spec fn is_paused() -> Bool { Accelerator.pause called and not Accelerator.resume called }

spec fn is_beyond_saving() -> Bool {
  Queue.read_completed returned none or reset returned :shutdown
}

spec fn was_reset(engine: Engine) -> Bool {
  Accelerator.reset_chip returned true or Accelerator.reset_engine(engine) returned true
}

spec fn Driver.is_queued(self, job: JobId) -> Bool {
  @queue(:drawing).jobs.has(job) or @queue(:copying).jobs.has(job)
}

// Says that an earlier job on this one's engine hasn't ended.
spec fn Driver.has_unfinished_ahead(self, job: JobId) -> Bool {
  any engine: Engine {
    @buffers.history.is_on(job, engine)
      and any earlier: JobId { earlier < job and @queue(engine).jobs.has(earlier) }
  }
}

spec fn Driver.outcome(self, job: JobId) -> Outcome? { @programs.outcomes.get(job) }

spec fn Driver.has_failed(self, job: JobId) -> Bool { @outcome(job) is some(:failed(_)) }

// Says that the job's program has been shut out.
spec fn Driver.is_owner_shut_out(self, job: JobId) -> Bool {
  @programs.owners.get(job) is some(program) and @programs.was_shut_out(program)
}

// Says that the engine's first job is this one, and that the last look found it running.
spec fn Driver.is_running(self, engine: Engine, job: JobId) -> Bool {
  @queue(engine).sent > 0
    and @queue(engine).entries[0].id == job
    and @watchdog.saw_running(engine, job)
}

// Says that running this job again would have it read what it had already overwritten.
spec fn Driver.is_half_overwritten(self, engine: Engine, job: JobId) -> Bool {
  @queue(engine).starts_with(job)
    and @buffers.history.is_in_place(job)
    and @watchdog.saw_running(engine, job)
}

// Says that the watchdog takes the engine's first job to be running exactly if this call's reading
// of the position register showed that.
spec fn Driver.has_fresh_sighting(self, engine: Engine) -> Bool {
  @queue(engine).sent == 0
    or was_seen(engine, @watchdog.saw_running(engine, @queue(engine).entries[0].id))
}

// Says that if a job's trail has changed since `was`, it ends at a position that this call has
// read, and only goes back if it already did, or that position is behind the last.
spec fn Driver.has_true_trail(self, was: Watchdog, engine: Engine) -> Bool {
  every job: JobId {
    if @watchdog.trail(engine, job) is some(trail) and trail != was.trail(engine, job) {
      (not trail.has_gone_back or was.sees_go_back(engine, job, trail.position))
        and any Accelerator.read(asked, register) returned bits {
          asked == engine
            and register == :position
            and device.position_from_bits(bits) == trail.position
        }
    }
  }
}

// Says that if the engine's first job had a trail, this call has read its position and added that.
spec fn Driver.has_followed(self, was: Watchdog, engine: Engine) -> Bool {
  if @queue(engine).entries.first() is some(first) and was.trail(engine, first.id) is some(trail) {
    any Accelerator.read(asked, register) returned bits {
      spec position = device.position_from_bits(bits) else trail.position
      asked == engine
        and register == :position
        and @watchdog.trail(engine, first.id)
          == Trail { position, has_gone_back: was.sees_go_back(engine, first.id, position) }
    }
  }
}

// Says that no job has failed since `was`.
spec fn Driver.has_only_finished(self, was: Driver) -> Bool {
  identical(self, Driver { ..was, queues: @queues, programs: @programs })
    and @is_rung() == was.is_rung()
    and @programs.has_only_told(was.programs)
    and every job: JobId {
      @outcome(job) == was.outcome(job) or @outcome(job) == :finished
    }
}
