// What programs are told about their jobs.

import idmap { Id, IdMap }

// Ids rise in the order of submission, across both engines, and never wrap.
pub type JobId = distinct Int

// It comes before every job, so it always counts as having ended.
pub const no_job: JobId = 0

pub data Notice { job: JobId, outcome: Outcome }

pub type Outcome = finished | failed(Loss)

// Only `hung` is the job's own fault.
pub type Loss =
  | hung
  | interrupted  // A chip reset cut it short, and it can't be rerun, since it writes what it reads.
  | input_lost(JobId)  // It never ran, because it reads the output of that job, which failed.
  | device_lost  // The accelerator couldn't be recovered.

pub type Program { mailbox: Id<Deque<Notice>> }

Program is Equal

pub type Mailboxes { all: IdMap<Deque<Notice>> = IdMap.new() }

pub fn Mailboxes.new() -> Mailboxes { Mailboxes {} }

pub fn Mailboxes.open(edit self) -> Program { Program { mailbox: @all.add(Deque()) } }

pub fn Mailboxes.close(edit self, program: Program) { _ = @all.remove(program.mailbox) }

pub fn Mailboxes.is_open(self, program: Program) -> Bool { @all.has(program.mailbox) }

// A program that has been closed isn't told.
pub fn Mailboxes.tell(edit self, program: Program, notice: Notice) {
  if edit @all.get(program.mailbox) is some(mailbox) { mailbox.push_back(notice) }
}

pub fn Mailboxes.next(edit self, program: Program) -> Notice? {
  edit mailbox = try @all.get(program.mailbox)
  mailbox.pop_front()
}
