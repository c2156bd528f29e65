// Tracks which jobs use each buffer, to work out what a new job has to wait for, and which
// buffers hold a failed job's output.

import idmap { Id, IdMap }
import ./device { Address, Engine }
import ./notices { JobId, Loss, no_job }

pub type Buffer { usage: Id<Usage> }

Buffer is Equal

// A job replaces all that's in the buffers that it writes. If it keeps some of what was in one, as
// blending does, it has to list that buffer in `reads` too.
pub data Job { engine: Engine, commands: Address, reads: [Buffer] = [], writes: [Buffer] = [] }

// Describes a buffer as it will be once all the jobs that have been submitted have ended.
type Usage {
  writer: JobId = no_job,
  writer_engine: Engine = :drawing,
  has_writer_failed: Bool = false,
  last_use: [JobId; 2] = [no_job; 2],  // The last job on each engine that reads or writes it.
}

pub type Buffers { all: IdMap<Usage> = IdMap.new() }

pub fn Buffers.new() -> Buffers { Buffers {} }

pub fn Buffers.add(edit self) -> Buffer { Buffer { usage: @all.add(Usage {}) } }

pub fn Buffers.forget(edit self, buffer: Buffer) { _ = @all.remove(buffer.usage) }

pub fn Buffers.knows_all(self, buffers: [Buffer]) -> Bool {
  buffers.all(buffer => @all.has(buffer.usage))
}

pub fn Buffers.spoiled_by(self, buffer: Buffer) -> JobId? {
  usage = @all.at(buffer.usage)
  if usage.has_writer_failed { usage.writer } else { none }
}

pub fn Buffers.writer(self, buffer: Buffer) -> JobId { @all.at(buffer.usage).writer }

// Records a job's reads and writes. Returns the last job on the other engine that conflicts with
// them, and whether it writes a buffer that it reads. Jobs on its own engine run in order anyway.
pub fn Buffers.record(edit self, id: JobId, job: Job) -> (JobId, Bool) {
  var after = no_job
  for buffer in job.reads {
    edit usage = @all.at(buffer.usage)
    if usage.writer_engine != job.engine { after = max(after, usage.writer) }
    usage.last_use[Int(job.engine)] = id
  }

  is_in_place = job.writes.any(buffer => @all.at(buffer.usage).last_use[Int(job.engine)] == id)
  for buffer in job.writes {
    edit usage = @all.at(buffer.usage)

    // An earlier writer may already wait for this use, but a reset could withdraw that writer.
    after = max(after, usage.last_use[Int(job.engine.other())])
    usage.last_use[Int(job.engine)] = id
    usage.writer = id
    usage.writer_engine = job.engine
    usage.has_writer_failed = false
  }

  (after, is_in_place)
}

// Records a job that failed without being queued.
pub fn Buffers.record_failed(edit self, id: JobId, job: Job) {
  for buffer in job.writes {
    edit usage = @all.at(buffer.usage)
    usage.writer = id
    usage.has_writer_failed = true
  }
}

pub fn Buffers.spoil_outputs(edit self, lost: Map<JobId, Loss>) {
  @all.each((_, edit usage) => if lost.has(usage.writer) { usage.has_writer_failed = true })
}
