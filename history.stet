// What each job was submitted to do. Only claims read this, so it takes no time or memory.

import ./buffers { Buffer }
import ./device { Address, Engine }
import ./notices { JobId }

pub spec data Submission {
  engine: Engine,
  commands: Address,
  sources: List<JobId>,        // The last job to have written each buffer that it reads.
  outputs: List<Buffer>,       // The buffers that it writes.
  earlier_users: List<JobId>,  // Every job that has been queued with a buffer that it writes.
  is_in_place: Bool,           // It writes a buffer that it reads.
}

// The first is job 1.
pub spec data History { jobs: List<Submission> = [] }

pub spec fn History.has(self, job: JobId) -> Bool { 1 <= Int(job) <= @jobs.size }

pub spec fn History.is_on(self, job: JobId, engine: Engine) -> Bool {
  @has(job) and @jobs[Int(job) - 1].engine == engine
}

pub spec fn History.is_in_place(self, job: JobId) -> Bool {
  @has(job) and @jobs[Int(job) - 1].is_in_place
}

pub spec fn History.writes(self, job: JobId, buffer: Buffer) -> Bool {
  @has(job) and @jobs[Int(job) - 1].outputs.has(buffer)
}

// Says that `reader` reads what `source` writes.
pub spec fn History.feeds(self, source: JobId, reader: JobId) -> Bool {
  @has(reader) and @jobs[Int(reader) - 1].sources.has(source)
}

// Says that `later` reads what `earlier` writes, or writes a buffer that `earlier` uses.
pub spec fn History.must_follow(self, earlier: JobId, later: JobId) -> Bool {
  @feeds(earlier, later) or (@has(later) and @jobs[Int(later) - 1].earlier_users.has(earlier))
}
