// Tracks which jobs use each buffer, to work out what a new job has to wait for, and which
// buffers hold a failed job's output.

import idmap { Id, IdMap }
import ./device { Address, Engine }
import ./history { History, Submission }
import ./ledger { Ledger, Row }
import ./notices { JobId, Loss, no_job }

pub type Buffer { usage: Id<Usage> }

Buffer is Equal

// A job replaces all that's in the buffers that it writes. If it keeps some of what was in one, as
// blending does, it has to list that buffer in `reads` too.
pub data Job { engine: Engine, commands: Address, reads: [Buffer] = [], writes: [Buffer] = [] }

// Says that a job writes a buffer.
type Write = Row<Buffer>

// Describes a buffer as it will be once all the jobs that have been submitted have ended.
type Usage {
  // The last job that writes it and hasn't failed. If that has finished, this may be `no_job`.
  sound_writer: JobId = no_job,
  sound_writer_engine: Engine = :drawing,
  spoiler: JobId? = none,  // A later job that should have filled it, and failed.
  last_use: [JobId; 2] = [no_job; 2],  // The last job on each engine that reads or writes it.
  users: ProofOnly<List<JobId>> = proof_only([]),  // Every job that has been queued with it.
}

spec fn Usage.agrees_with(self, history: History) -> Bool {
  (@sound_writer == no_job or history.is_on(@sound_writer, @sound_writer_engine))
    and (if @spoiler is some(job) { history.has(job) })
    and (every engine: Engine {
      spec job = @last_use[Int(engine)]
      job == no_job or (@users.has(job) and history.is_on(job, engine))
    })
    and every user in @users {
      history.has(user) and user <= @last_use[Int(history.jobs[Int(user) - 1].engine)]
    }
}

// Says that this is what `was` became when a job was queued.
spec fn Usage.is_like(
  self,
  was: Usage,
  engine: Engine,
  id: JobId,
  is_read: Bool,
  is_written: Bool,
) -> Bool {
  is_used = is_read or is_written
  @sound_writer == (if is_written { id } else { was.sound_writer })
    and @sound_writer_engine == (if is_written { engine } else { was.sound_writer_engine })
    and @spoiler == (if is_written { none } else { was.spoiler })
    and @last_use[Int(engine)] == (if is_used { id } else { was.last_use[Int(engine)] })
    and @last_use[Int(engine.other())] == was.last_use[Int(engine.other())]
    and every user: JobId {
      @users.has(user) == (was.users.has(user) or (is_used and user == id))
    }
}

pub type Buffers {
  all: IdMap<Usage> = IdMap.new(),
  pub readonly history: ProofOnly<History> = proof_only(History {}),
}
  claim every id: Id<Usage> {
    if @all.get(id) is some(usage) { usage.agrees_with(@history) }
  }

  claim every earlier: JobId {
    every later: JobId { not @history.must_follow(earlier, later) or earlier < later }
  }

pub spec fn Buffers.knows(self, buffer: Buffer) -> Bool { @all.has(buffer.usage) }

spec fn Buffers.usage(self, buffer: Buffer) -> Usage { @all.get(buffer.usage) else Usage {} }

// The last job that writes the buffer and hasn't failed. A refill leaves this as its source.
pub spec fn Buffers.sound_writer(self, buffer: Buffer) -> JobId { @usage(buffer).sound_writer }

// The job whose output a new reader would get. That's the sound writer, unless the buffer is
// spoiled.
pub spec fn Buffers.source_of(self, buffer: Buffer) -> JobId {
  @usage(buffer).spoiler else @usage(buffer).sound_writer
}

pub spec fn Buffers.is_spoiled(self, buffer: Buffer) -> Bool { @usage(buffer).spoiler is not none }

pub spec fn Buffers.users(self, buffer: Buffer) -> [JobId] { @usage(buffer).users }

// What the history says of a job that's submitted now.
pub spec fn Buffers.submission(self, job: Job) -> Submission {
  Submission {
    engine: job.engine,
    commands: job.commands,
    sources: job.reads.map(buffer => @source_of(buffer)),
    outputs: job.writes,
    earlier_users: job.writes.flat_map(buffer => @users(buffer)),
    is_in_place: job.writes.any(buffer => job.reads.has(buffer)),
  }
}

proof fn only_follows_earlier_jobs(buffers: Buffers, job: Job) {
  claim every source in buffers.submission(job).sources { Int(source) <= buffers.history.jobs.size }
  claim every user in buffers.submission(job).earlier_users {
    Int(user) <= buffers.history.jobs.size
  }
}

pub fn Buffers.new() -> Buffers { Buffers {} }

pub fn Buffers.add(edit self) -> Buffer {
  claim @knows(result) and not (old self).knows(result) and @history == old @history
  claim every buffer: Buffer { identical(@usage(buffer), (old self).usage(buffer)) }

  Buffer { usage: @all.add(Usage {}) }
}

pub fn Buffers.forget(edit self, buffer: Buffer) {
  claim @history == old @history
  claim every other: Buffer {
    @knows(other) == (other != buffer and (old self).knows(other))
  }

  claim every other: Buffer {
    other == buffer or identical(@usage(other), (old self).usage(other))
  }

  _ = @all.remove(buffer.usage)
}

pub fn Buffers.knows_all(self, buffers: [Buffer]) -> Bool {
  claim result == every buffer in buffers { @knows(buffer) }

  buffers.all(buffer => @all.has(buffer.usage))
}

pub fn Buffers.spoiled_by(self, buffer: Buffer) -> JobId? {
  claim result == if @is_spoiled(buffer) { some(@source_of(buffer)) } else { none }

  @all.at(buffer.usage).spoiler
}

// Returns whether the buffer was spoiled. Its earlier users still have to be waited for.
pub fn Buffers.refill(edit self, buffer: Buffer) -> Bool {
  claim result == (old self).is_spoiled(buffer) and @history == old @history
  claim identical(@usage(buffer), Usage { ..(old self).usage(buffer), spoiler: none })
  claim every other: Buffer {
    @knows(other) == (old self).knows(other)
      and (other == buffer or identical(@usage(other), (old self).usage(other)))
  }

  @all.at(buffer.usage).spoiler.take() is not none
}

pub fn Buffers.look_up_sound_writer(self, buffer: Buffer) -> JobId {
  claim result == @sound_writer(buffer)

  @all.at(buffer.usage).sound_writer
}

// The last job that was queued on the engine with this buffer, however it has ended.
pub fn Buffers.last_use(self, buffer: Buffer, engine: Engine) -> JobId {
  claim every user in @users(buffer) { not @history.is_on(user, engine) or user <= result }
  claim result == no_job or (@users(buffer).has(result) and @history.is_on(result, engine))

  @all.at(buffer.usage).last_use[Int(engine)]
}

// Says that this is the next id, and that none of the job's inputs is spoiled.
pub spec fn Buffers.can_record(self, id: JobId, job: Job) -> Bool {
  Int(id) == @history.jobs.size + 1 and every buffer in job.reads { not @is_spoiled(buffer) }
}

// Says that this is `was` with one more job queued. Its wait, `after`, covers every job on the
// other engine that has to come first, and no later job.
pub spec fn Buffers.has_recorded(
  self,
  was: Buffers,
  id: JobId,
  job: Job,
  after: JobId,
  is_in_place: Bool,
) -> Bool {
  @history.jobs == was.history.jobs + [was.submission(job)]
    and no_job <= after < id
    and (every earlier: JobId {
      if @history.must_follow(earlier, id) and @history.is_on(earlier, job.engine.other()) {
        earlier <= after
      }
    })
    and is_in_place == job.writes.any(buffer => job.reads.has(buffer))
    and (every buffer: Buffer {
      spec is_written = job.writes.has(buffer)
      @source_of(buffer) == if is_written { id } else { was.source_of(buffer) }
        and @is_spoiled(buffer) == (not is_written and was.is_spoiled(buffer))
        and @sound_writer(buffer) == if is_written { id } else { was.sound_writer(buffer) }
    })
    and every buffer: Buffer {
      every user: JobId {
        @users(buffer).has(user)
          == (was.users(buffer).has(user)
            or (user == id and (job.reads.has(buffer) or job.writes.has(buffer))))
      }
    }
}

// Records a job's reads and writes. Returns the last job on the other engine that conflicts with
// them, and whether it writes a buffer that it reads. Jobs on its own engine run in order anyway.
pub fn Buffers.record(edit self, id: JobId, job: Job) -> (JobId, Bool) {
  proved require @can_record(id, job)
  claim @has_recorded(old self, id, job, result.0, result.1)

  proof only_follows_earlier_jobs(self, job)
  @history = proof_only(History { jobs: @history.jobs + [@submission(job)] })
  var after = no_job
  for done, buffer in job.reads {
    invariant no_job <= after < id
    invariant every i in 0..done {
      spec was = (old self).usage(job.reads[i])
      was.sound_writer_engine == job.engine or was.sound_writer <= after
    }

    invariant every other: Buffer {
      spec was = (old self).usage(other)
      @usage(other).is_like(was, job.engine, id, job.reads[..done].has(other), false)
    }

    edit usage = @all.at(buffer.usage)
    if usage.sound_writer_engine != job.engine { after = max(after, usage.sound_writer) }
    usage.last_use[Int(job.engine)] = id
    usage.users = proof_only(usage.users + [id])
  }

  is_in_place = job.writes.any(buffer => @all.at(buffer.usage).last_use[Int(job.engine)] == id)
  for done, buffer in job.writes {
    invariant no_job <= after < id
    invariant every input in job.reads {
      spec was = (old self).usage(input)
      was.sound_writer_engine == job.engine or was.sound_writer <= after
    }

    invariant every i in 0..done {
      (old self).usage(job.writes[i]).last_use[Int(job.engine.other())] <= after
    }

    invariant every other: Buffer {
      spec was = (old self).usage(other)
      @usage(other)
        .is_like(was, job.engine, id, job.reads.has(other), job.writes[..done].has(other))
    }

    edit usage = @all.at(buffer.usage)

    // An earlier writer may already wait for this use, but a reset could withdraw that writer.
    after = max(after, usage.last_use[Int(job.engine.other())])
    usage.last_use[Int(job.engine)] = id
    usage.users = proof_only(usage.users + [id])
    usage.sound_writer = id
    usage.sound_writer_engine = job.engine
    usage.spoiler = none
  }

  prove every earlier: JobId {
    if @history.feeds(earlier, id) and @history.is_on(earlier, job.engine.other()) {
      earlier <= after
    }
  }

  prove every buffer in job.writes {
    every earlier in (old self).users(buffer) {
      if @history.is_on(earlier, job.engine.other()) { earlier <= after }
    }
  }

  (after, is_in_place)
}

// Records a job that failed without being queued.
pub fn Buffers.record_failed(edit self, id: JobId, job: Job) {
  proved require Int(id) == @history.jobs.size + 1
  claim @history.jobs == old @history.jobs + [(old self).submission(job)]
  claim every buffer: Buffer {
    spec is_written = job.writes.has(buffer)
    @source_of(buffer) == if is_written { id } else { (old self).source_of(buffer) }
      and @is_spoiled(buffer) == (is_written or (old self).is_spoiled(buffer))
      and @sound_writer(buffer) == (old self).sound_writer(buffer)
      and @users(buffer) == (old self).users(buffer)
  }

  proof only_follows_earlier_jobs(self, job)
  @history = proof_only(History { jobs: @history.jobs + [@submission(job)] })
  for buffer in job.writes { @all.at(buffer.usage).spoiler = id }
}

// Spoils each buffer that a lost job should have filled. The writes are those that each engine has
// left, among which a buffer finds its new sound writer if it has lost that.
pub fn Buffers.spoil_outputs(
  edit self,
  lost: Map<JobId, Loss>,
  drawing_writes: Ledger<Buffer>,
  copying_writes: Ledger<Buffer>,
) {
  proved require not lost.has(no_job)
  proved require every write in drawing_writes.rows { @history.is_on(write.job, :drawing) }
  proved require every write in copying_writes.rows { @history.is_on(write.job, :copying) }
  claim @has_spoiled(old self, lost)

  // A sound writer is kept unless it's lost, or one of these writes is later.
  claim every buffer: Buffer {
    spec was = (old self).sound_writer(buffer)
    spec kept = if lost.has(was) { no_job } else { was }
    spec job = @sound_writer(buffer)
    kept <= job
      and (job == kept or drawing_writes.has(job, buffer) or copying_writes.has(job, buffer))
  }

  // None of them comes after a spoiled buffer's sound writer.
  claim every buffer: Buffer {
    every job: JobId {
      if @is_spoiled(buffer)
          and (drawing_writes.has(job, buffer) or copying_writes.has(job, buffer)) {
        job <= @sound_writer(buffer)
      }
    }
  }

  @drop_sound_writers(lost)
  @restore_sound_writers(:drawing, drawing_writes.rows)
  @restore_sound_writers(:copying, copying_writes.rows)
}

// Says that the buffers that have been spoiled since `was` are those that a lost job should have
// filled.
spec fn Buffers.has_spoiled(self, was: Buffers, lost: Map<JobId, Loss>) -> Bool {
  @history == was.history and every buffer: Buffer {
    @source_of(buffer) == was.source_of(buffer)
      and @users(buffer) == was.users(buffer)
      and @is_spoiled(buffer)
        == (was.is_spoiled(buffer) or (was.knows(buffer) and lost.has(@source_of(buffer))))
  }
}

fn Buffers.drop_sound_writers(edit self, lost: Map<JobId, Loss>) {
  proved require not lost.has(no_job)
  claim @has_spoiled(old self, lost)
  claim every buffer: Buffer {
    spec was = (old self).sound_writer(buffer)
    @sound_writer(buffer) == if lost.has(was) { no_job } else { was }
  }

  @all.each((_, edit usage) => if lost.has(usage.sound_writer) {
    usage = usage.without_sound_writer()
  })

  prove every i, was in old @all.values {
    identical(
      @all.values[i],
      if lost.has(was.sound_writer) { was.without_sound_writer() } else { was },
    )
  }
}

fn Usage.without_sound_writer(self) -> Usage {
  Usage { ..self, sound_writer: no_job, spoiler: @spoiler else @sound_writer }
}

// A job can fail while an earlier one that writes the same buffer is still queued, or running. This
// finds the last of those for each spoiled buffer, from the writes that the engine has left.
fn Buffers.restore_sound_writers(edit self, engine: Engine, writes: Deque<Write>) {
  proved require every write in writes { @history.is_on(write.job, engine) }
  claim @has_only_restored(old self, writes.items())

  for done, write in writes {
    invariant @has_only_restored(old self, writes.items()[..done])

    edit usage = @all.get(write.item.usage) else continue
    if usage.spoiler is not none and write.job > usage.sound_writer {
      usage.sound_writer = write.job
      usage.sound_writer_engine = engine
    }
  }
}

// Says that each spoiled buffer's sound writer is now the last of these writes to it, if that's
// later than the one in `was`.
spec fn Buffers.has_only_restored(self, was: Buffers, writes: [Write]) -> Bool {
  @history == was.history
    and (every buffer: Buffer {
      spec job = @sound_writer(buffer)
      @source_of(buffer) == was.source_of(buffer)
        and @is_spoiled(buffer) == was.is_spoiled(buffer)
        and @users(buffer) == was.users(buffer)
        and was.sound_writer(buffer) <= job
        and (job == was.sound_writer(buffer) or writes.has(Write { job, item: buffer }))
    })
    and every write in writes {
      not @is_spoiled(write.item) or write.job <= @sound_writer(write.item)
    }
}
