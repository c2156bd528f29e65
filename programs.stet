// What the driver keeps for each program: its limits and conduct, and the notices that it's owed.

import idmap { Id, IdMap }
import ./conduct { Conduct, Limits }
import ./notices { JobId, Notice, Outcome }

pub type Program { id: Id<Record> }

Program is Equal

// No other program of the same driver has this number, even once this one is closed.
Program is Shown {
  fn text(self) -> LogLine { "program {@id.number()}" }
}

// All that's kept for a program. It lasts until the program is closed and its last job has ended.
type Record {
  conduct: Conduct,
  notices: Deque<Notice> = Deque(),
  is_open: Bool = true,
  unfinished: Size = 0,
  // The jobs that `unfinished` counts.
  jobs: ProofOnly<SpecSet<JobId>> = proof_only(SpecSet()),
}

// Each job is promised a notice, which is later put in its program's record, and then taken.
pub type Programs {
  all: IdMap<Record> = IdMap.new(),
  pub readonly owners: ProofOnly<SpecMap<JobId, Program>> = proof_only(SpecMap()),
  pub readonly outcomes: ProofOnly<SpecMap<JobId, Outcome>> = proof_only(SpecMap()),
  pub readonly taken: ProofOnly<SpecSet<JobId>> = proof_only(SpecSet()),
  pub readonly closed: ProofOnly<SpecSet<Id<Record>>> = proof_only(SpecSet()),
  // These remember each program's conduct after its record has gone.
  pub readonly shut_outs: ProofOnly<SpecSet<Id<Record>>> = proof_only(SpecSet()),
  pub readonly limits: ProofOnly<SpecMap<Id<Record>, Limits>> = proof_only(SpecMap()),
}
  // A record only has its own program's notices, which are true, and haven't been taken.
  claim every program: Program {
    every notice in @waiting(program) {
      @owners.get(notice.job) == program
        and @outcomes.get(notice.job) == notice.outcome
        and not @taken.has(notice.job)
    }
  }

  // It never has two for one job.
  claim every program: Program {
    every j, later in @waiting(program) {
      every i in 0..j { @waiting(program)[i].job != later.job }
    }
  }

  // A notice is only dropped if its program has been closed.
  claim every job: JobId {
    if @owners.get(job) is some(program) and not @was_closed(program) {
      @has(program)
        and (not @outcomes.has(job)
          or @taken.has(job)
          or any notice in @waiting(program) { notice.job == job })
    }
  }

  // A closed program is kept for just as long as it has a job that hasn't ended.
  claim every job: JobId {
    if @owners.get(job) is some(program) and not @outcomes.has(job) {
      @all.get(program.id) is some(record) and record.jobs.has(job)
    }
  }

  claim every program: Program {
    if @all.get(program.id) is some(record) {
      record.unfinished == record.jobs.size()
        and (record.is_open or record.unfinished > 0)
        and every job: JobId {
          not record.jobs.has(job) or (@owners.get(job) == program and not @outcomes.has(job))
        }
    }
  }

  claim every program: Program {
    if @all.get(program.id) is some(record) {
      record.conduct.is_shut_out == @was_shut_out(program)
        and record.conduct.limits == @limits_of(program)
    }
  }

  claim every job: JobId { not @taken.has(job) or @outcomes.has(job) }
  claim every job: JobId { not @outcomes.has(job) or @owners.has(job) }

spec fn Programs.waiting(self, program: Program) -> [Notice] {
  if @all.get(program.id) is some(record) { record.notices.items() } else { [] }
}

pub spec fn Programs.was_closed(self, program: Program) -> Bool { @closed.has(program.id) }

pub spec fn Programs.was_shut_out(self, program: Program) -> Bool { @shut_outs.has(program.id) }

pub spec fn Programs.limits_of(self, program: Program) -> Limits {
  @limits.get(program.id) else Limits {}
}

pub spec fn Programs.has(self, program: Program) -> Bool {
  @all.get(program.id) is some(record) and record.is_open
}

// Says that the program has a job that hasn't ended.
pub spec fn Programs.has_job(self, program: Program) -> Bool {
  any job: JobId { @owners.get(job) == program and not @outcomes.has(job) }
}

// Says that no job has been added, no notice taken and no program closed or shut out.
pub spec fn Programs.has_only_told(self, was: Programs) -> Bool {
  identical(@owners, was.owners)
    and identical(@taken, was.taken)
    and identical(@closed, was.closed)
    and identical(@shut_outs, was.shut_outs)
    and identical(@limits, was.limits)
}

pub fn Programs.new() -> Programs { Programs {} }

pub fn Programs.open(edit self, limits: Limits = Limits {}) -> Program {
  claim @has(result) and not (old self).has(result)
  claim every job: JobId { @owners.get(job) != result or @outcomes.has(job) }
  claim every program: Program {
    @was_shut_out(program) == (program != result and (old self).was_shut_out(program))
      and @limits_of(program)
        == if program == result { limits } else { (old self).limits_of(program) }
  }

  id = @all.add(Record { conduct: Conduct(limits) })
  @shut_outs = proof_only(@shut_outs.without(id))
  @limits = proof_only(@limits.with_entry(id, limits))
  Program { id }
}

pub fn Programs.close(edit self, program: Program) {
  claim not @has(program)
  claim every other: Program {
    @was_closed(other) == (other == program or (old self).was_closed(other))
  }

  if edit @all.get(program.id) is some(record) {
    record.is_open = false
    record.notices = Deque()
    if record.unfinished == 0 { _ = @all.remove(program.id) }
  }

  @closed = proof_only(@closed.with_key(program.id))
}

pub fn Programs.is_open(self, program: Program) -> Bool {
  claim result == @has(program)

  @all.get(program.id) is some(record) and record.is_open
}

// The program has to be open, or have a job that hasn't ended.
pub fn Programs.conduct(self, program: Program) -> read Conduct {
  claim result.is_shut_out == @was_shut_out(program) and result.limits == @limits_of(program)

  @all.at(program.id).conduct
}

pub fn Programs.is_shut_out(self, program: Program) -> Bool {
  claim not result or @was_shut_out(program)
  claim if @has(program) or @has_job(program) { result == @was_shut_out(program) }

  @all.get(program.id) is some(record) and record.conduct.is_shut_out
}

// Returns whether the program has to be shut out for it.
pub fn Programs.note_offence(edit self, program: Program, now: Duration) -> Bool {
  claim identical(self, Programs { ..old self, all: @all })
  claim if result {
    @limits_of(program).offences is not none and not @was_shut_out(program)
  }

  @all.at(program.id).conduct.note_offence(now)
}

// There's nothing to note of a closed program whose jobs have all ended.
pub fn Programs.shut_out(edit self, program: Program) {
  claim every other: Program {
    @was_shut_out(other) == (other == program or (old self).was_shut_out(other))
  }

  if edit @all.get(program.id) is some(record) { record.conduct.shut_out() }
  @shut_outs = proof_only(@shut_outs.with_key(program.id))
}

pub fn Programs.has_unfinished(self, program: Program) -> Bool {
  claim result or not @has_job(program)

  @all.get(program.id) is some(record) and record.unfinished > 0
}

// Notes that the program is owed a notice.
pub fn Programs.promise(edit self, program: Program, job: JobId) {
  proved require @has(program) and not @owners.has(job)
  claim identical(self, Programs {
    ..old self,
    all: @all,
    owners: (old @owners).with_entry(job, program),
  })

  claim every other: Program {
    @has(other) == (old self).has(other) and @waiting(other) == (old self).waiting(other)
  }

  edit record = @all.at(program.id)
  record.unfinished += 1
  record.jobs = proof_only(record.jobs.with_key(job))
  @owners = proof_only(@owners.with_entry(job, program))
}

// A program that has been closed isn't told.
pub fn Programs.tell(edit self, program: Program, notice: Notice) {
  // It's the job's own program, and the job's first notice.
  proved require @owners.get(notice.job) == program and not @outcomes.has(notice.job)
  claim identical(@outcomes, (old @outcomes).with_entry(notice.job, notice.outcome))
  claim @has_only_told(old self)

  edit record = @all.at(program.id)
  record.unfinished -= 1
  record.jobs = proof_only(record.jobs.without(notice.job))
  if record.is_open {
    record.notices.push_back(notice)
  } else if record.unfinished == 0 {
    _ = @all.remove(program.id)
  }

  @outcomes = proof_only(@outcomes.with_entry(notice.job, notice.outcome))
}

pub fn Programs.next_notice(edit self, program: Program) -> Notice? {
  claim @hands_over(old self, program, result)

  edit record = try @all.get(program.id)
  notice = try record.notices.pop_front()
  @taken = proof_only(@taken.with_key(notice.job))
  notice
}

// A notice that's taken is the program's own, is true, and hasn't been taken before. There's one
// as long as the program hasn't heard of all its jobs that have ended, unless it has been closed.
pub spec fn Programs.hands_over(self, was: Programs, program: Program, taken: Notice?) -> Bool {
  if taken is some(notice) {
    was.owners.get(notice.job) == program
      and was.outcomes.get(notice.job) == notice.outcome
      and not was.taken.has(notice.job)
      and @taken == was.taken.with_key(notice.job)
  } else {
    @taken == was.taken
      and (was.was_closed(program) or every job: JobId {
        if was.owners.get(job) == program and was.outcomes.has(job) { was.taken.has(job) }
      })
  }
}
