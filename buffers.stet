// Tracks which jobs use each buffer, to work out what a new job has to wait for.

import idmap { Id, IdMap }
import ./device { Address, Engine }
import ./notices { JobId, no_job }

pub type Buffer { usage: Id<Usage> }

Buffer is Equal

// A job replaces all that's in the buffers that it writes. If it keeps some of what was in one, as
// blending does, it has to list that buffer in `reads` too.
pub data Job { engine: Engine, commands: Address, reads: [Buffer] = [], writes: [Buffer] = [] }

// The last job on each engine that wrote the buffer, and the last that touched it at all.
type Usage { last_write: [JobId; 2] = [no_job; 2], last_use: [JobId; 2] = [no_job; 2] }

pub type Buffers { all: IdMap<Usage> = IdMap.new() }

pub fn Buffers.new() -> Buffers { Buffers {} }

pub fn Buffers.add(edit self) -> Buffer { Buffer { usage: @all.add(Usage {}) } }

pub fn Buffers.forget(edit self, buffer: Buffer) { _ = @all.remove(buffer.usage) }

pub fn Buffers.knows_all(self, job: Job) -> Bool {
  job.reads.all(buffer => @all.has(buffer.usage))
    and job.writes.all(buffer => @all.has(buffer.usage))
}

// Records a job's reads and writes, and returns the last job on the other engine that conflicts
// with them. Jobs on its own engine run in order anyway.
pub fn Buffers.record(edit self, id: JobId, job: Job) -> JobId {
  own = Int(job.engine)
  other = Int(job.engine.other())
  var after = no_job
  for buffer in job.reads {
    edit usage = @all.at(buffer.usage)
    after = max(after, usage.last_write[other])
    usage.last_use[own] = id
  }

  for buffer in job.writes {
    edit usage = @all.at(buffer.usage)
    after = max(after, usage.last_use[other])
    usage.last_use[own] = id
    usage.last_write[own] = id
  }

  after
}
