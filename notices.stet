// What programs are told about their jobs.

import idmap { Id, IdMap }
import ./conduct { Conduct, Limits }

// Ids rise in the order of submission, across both engines, and never wrap.
pub type JobId = distinct Int

// It comes before every job, so it always counts as having ended.
pub const no_job: JobId = 0

pub data Notice { job: JobId, outcome: Outcome }

pub type Outcome = finished | failed(Loss)

// Only `hung` and `overran` are the job's own fault.
pub type Loss =
  | hung
  | overran  // It ran for longer than its program is allowed.
  | shut_out  // Its program was shut out, so it couldn't start, or start again.
  | interrupted  // A chip reset cut it short, and it can't be rerun, since it writes what it reads.
  | input_lost(JobId)  // It never ran, because it reads the output of that job, which failed.
  | device_lost  // The accelerator couldn't be recovered.

pub type Program { mailbox: Id<Mailbox> }

Program is Equal

// No other program of the same driver has this number, even once this one is closed.
Program is Shown {
  fn text(self) -> LogLine { "program {@mailbox.number()}" }
}

// All that's kept for a program. It lasts until the program is closed and its last job has ended.
type Mailbox {
  conduct: Conduct,
  notices: Deque<Notice> = Deque(),
  is_open: Bool = true,
  unfinished: Size = 0,
  // The jobs that `unfinished` counts.
  jobs: ProofOnly<SpecSet<JobId>> = proof_only(SpecSet()),
}

// Each job is promised a notice, which is later put in its program's mailbox, and then taken.
pub type Mailboxes {
  all: IdMap<Mailbox> = IdMap.new(),
  pub readonly owners: ProofOnly<SpecMap<JobId, Program>> = proof_only(SpecMap()),
  pub readonly outcomes: ProofOnly<SpecMap<JobId, Outcome>> = proof_only(SpecMap()),
  pub readonly taken: ProofOnly<SpecSet<JobId>> = proof_only(SpecSet()),
  pub readonly closed: ProofOnly<SpecSet<Id<Mailbox>>> = proof_only(SpecSet()),
  // These remember each program's conduct after its mailbox has gone.
  pub readonly shut_outs: ProofOnly<SpecSet<Id<Mailbox>>> = proof_only(SpecSet()),
  pub readonly limits: ProofOnly<SpecMap<Id<Mailbox>, Limits>> = proof_only(SpecMap()),
}
  // A mailbox only has its own program's notices, which are true, and haven't been taken.
  claim every program: Program {
    every notice in @waiting(program) {
      @owners.get(notice.job) == program
        and @outcomes.get(notice.job) == notice.outcome
        and not @taken.has(notice.job)
    }
  }

  // It never has two for one job.
  claim every program: Program {
    every j, later in @waiting(program) {
      every i in 0..j { @waiting(program)[i].job != later.job }
    }
  }

  // A notice is only dropped if its program has been closed.
  claim every job: JobId {
    if @owners.get(job) is some(program) and not @was_closed(program) {
      @has(program)
        and (not @outcomes.has(job)
          or @taken.has(job)
          or any notice in @waiting(program) { notice.job == job })
    }
  }

  // A closed program is kept for just as long as it has a job that hasn't ended.
  claim every job: JobId {
    if @owners.get(job) is some(program) and not @outcomes.has(job) {
      @all.get(program.mailbox) is some(mailbox) and mailbox.jobs.has(job)
    }
  }

  claim every program: Program {
    if @all.get(program.mailbox) is some(mailbox) {
      mailbox.unfinished == mailbox.jobs.size()
        and (mailbox.is_open or mailbox.unfinished > 0)
        and every job: JobId {
          not mailbox.jobs.has(job) or (@owners.get(job) == program and not @outcomes.has(job))
        }
    }
  }

  claim every program: Program {
    if @all.get(program.mailbox) is some(mailbox) {
      mailbox.conduct.is_shut_out == @was_shut_out(program)
        and mailbox.conduct.limits == @limits_of(program)
    }
  }

  claim every job: JobId { not @taken.has(job) or @outcomes.has(job) }
  claim every job: JobId { not @outcomes.has(job) or @owners.has(job) }

spec fn Mailboxes.waiting(self, program: Program) -> [Notice] {
  if @all.get(program.mailbox) is some(mailbox) { mailbox.notices.items() } else { [] }
}

pub spec fn Mailboxes.was_closed(self, program: Program) -> Bool { @closed.has(program.mailbox) }

pub spec fn Mailboxes.was_shut_out(self, program: Program) -> Bool {
  @shut_outs.has(program.mailbox)
}

pub spec fn Mailboxes.limits_of(self, program: Program) -> Limits {
  @limits.get(program.mailbox) else Limits {}
}

pub spec fn Mailboxes.has(self, program: Program) -> Bool {
  @all.get(program.mailbox) is some(mailbox) and mailbox.is_open
}

// Says that the program has a job that hasn't ended.
pub spec fn Mailboxes.has_job(self, program: Program) -> Bool {
  any job: JobId { @owners.get(job) == program and not @outcomes.has(job) }
}

// Says that no job has been added, no notice taken and no program closed or shut out.
pub spec fn Mailboxes.has_only_told(self, was: Mailboxes) -> Bool {
  identical(@owners, was.owners)
    and identical(@taken, was.taken)
    and identical(@closed, was.closed)
    and identical(@shut_outs, was.shut_outs)
    and identical(@limits, was.limits)
}

pub fn Mailboxes.new() -> Mailboxes { Mailboxes {} }

pub fn Mailboxes.open(edit self, limits: Limits = Limits {}) -> Program {
  claim @has(result) and not (old self).has(result)
  claim every job: JobId { @owners.get(job) != result or @outcomes.has(job) }
  claim every program: Program {
    @was_shut_out(program) == (program != result and (old self).was_shut_out(program))
      and @limits_of(program)
        == if program == result { limits } else { (old self).limits_of(program) }
  }

  mailbox = @all.add(Mailbox { conduct: Conduct(limits) })
  @shut_outs = proof_only(@shut_outs.without(mailbox))
  @limits = proof_only(@limits.with_entry(mailbox, limits))
  Program { mailbox }
}

pub fn Mailboxes.close(edit self, program: Program) {
  claim not @has(program)
  claim every other: Program {
    @was_closed(other) == (other == program or (old self).was_closed(other))
  }

  if edit @all.get(program.mailbox) is some(mailbox) {
    mailbox.is_open = false
    mailbox.notices = Deque()
    if mailbox.unfinished == 0 { _ = @all.remove(program.mailbox) }
  }

  @closed = proof_only(@closed.with_key(program.mailbox))
}

pub fn Mailboxes.is_open(self, program: Program) -> Bool {
  claim result == @has(program)

  @all.get(program.mailbox) is some(mailbox) and mailbox.is_open
}

// The program has to be open, or have a job that hasn't ended.
pub fn Mailboxes.conduct(self, program: Program) -> read Conduct {
  claim result.is_shut_out == @was_shut_out(program) and result.limits == @limits_of(program)

  @all.at(program.mailbox).conduct
}

pub fn Mailboxes.is_shut_out(self, program: Program) -> Bool {
  claim not result or @was_shut_out(program)
  claim if @has(program) or @has_job(program) { result == @was_shut_out(program) }

  @all.get(program.mailbox) is some(mailbox) and mailbox.conduct.is_shut_out
}

// Returns whether the program has to be shut out for it.
pub fn Mailboxes.note_offence(edit self, program: Program, now: Duration) -> Bool {
  claim identical(self, Mailboxes { ..old self, all: @all })
  claim if result {
    @limits_of(program).offences is not none and not @was_shut_out(program)
  }

  @all.at(program.mailbox).conduct.note_offence(now)
}

// There's nothing to note of a closed program whose jobs have all ended.
pub fn Mailboxes.shut_out(edit self, program: Program) {
  claim every other: Program {
    @was_shut_out(other) == (other == program or (old self).was_shut_out(other))
  }

  if edit @all.get(program.mailbox) is some(mailbox) { mailbox.conduct.shut_out() }
  @shut_outs = proof_only(@shut_outs.with_key(program.mailbox))
}

pub fn Mailboxes.has_unfinished(self, program: Program) -> Bool {
  claim result or not @has_job(program)

  @all.get(program.mailbox) is some(mailbox) and mailbox.unfinished > 0
}

// Notes that the program is owed a notice.
pub fn Mailboxes.promise(edit self, program: Program, job: JobId) {
  proved require @has(program) and not @owners.has(job)
  claim identical(self, Mailboxes {
    ..old self,
    all: @all,
    owners: (old @owners).with_entry(job, program),
  })

  claim every other: Program {
    @has(other) == (old self).has(other) and @waiting(other) == (old self).waiting(other)
  }

  edit mailbox = @all.at(program.mailbox)
  mailbox.unfinished += 1
  mailbox.jobs = proof_only(mailbox.jobs.with_key(job))
  @owners = proof_only(@owners.with_entry(job, program))
}

// A program that has been closed isn't told.
pub fn Mailboxes.tell(edit self, program: Program, notice: Notice) {
  // It's the job's own program, and the job's first notice.
  proved require @owners.get(notice.job) == program and not @outcomes.has(notice.job)
  claim identical(@outcomes, (old @outcomes).with_entry(notice.job, notice.outcome))
  claim @has_only_told(old self)

  edit mailbox = @all.at(program.mailbox)
  mailbox.unfinished -= 1
  mailbox.jobs = proof_only(mailbox.jobs.without(notice.job))
  if mailbox.is_open {
    mailbox.notices.push_back(notice)
  } else if mailbox.unfinished == 0 {
    _ = @all.remove(program.mailbox)
  }

  @outcomes = proof_only(@outcomes.with_entry(notice.job, notice.outcome))
}

pub fn Mailboxes.next(edit self, program: Program) -> Notice? {
  claim @hands_over(old self, program, result)

  edit mailbox = try @all.get(program.mailbox)
  notice = try mailbox.notices.pop_front()
  @taken = proof_only(@taken.with_key(notice.job))
  notice
}

// A notice that's taken is the program's own, is true, and hasn't been taken before. There's one
// as long as the program hasn't heard of all its jobs that have ended, unless it has been closed.
pub spec fn Mailboxes.hands_over(self, was: Mailboxes, program: Program, taken: Notice?) -> Bool {
  if taken is some(notice) {
    was.owners.get(notice.job) == program
      and was.outcomes.get(notice.job) == notice.outcome
      and not was.taken.has(notice.job)
      and @taken == was.taken.with_key(notice.job)
  } else {
    @taken == was.taken
      and (was.was_closed(program) or every job: JobId {
        if was.owners.get(job) == program and was.outcomes.has(job) { was.taken.has(job) }
      })
  }
}
