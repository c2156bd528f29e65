// A driver for the accelerator that device.stet describes. It runs jobs from several programs, and
// tells each program how its jobs ended.

pub module

import ./device { Accelerator, Address, Engine }
import ./notices { Mailboxes }
import ./queue { Entry, Queue }

pub type Program = notices.Program
pub type JobId = notices.JobId
pub type Notice = notices.Notice
pub type Outcome = notices.Outcome

pub data Job { engine: Engine, commands: Address }

// Why a job wasn't accepted. It gets no id and no notice.
pub type Refusal = | program_closed

Refusal is Shown {
  fn text(self) -> Text {
    match self {
      :program_closed => "the program has been closed"
    }
  }
}

// It's unique because a copy would write to the same rings, and end the same jobs again.
pub unique type Driver {
  queues: [Queue; 2] = [Queue(:drawing), Queue(:copying)],
  mailboxes: Mailboxes = Mailboxes(),
  next_id: JobId = 1,
}

// The accelerator has to be as it is at power-on.
pub fn Driver.new() -> Driver { Driver {} }

pub fn Driver.open_program(edit self) -> Program { @mailboxes.open() }

// Drops the program's notices, now and later. Its jobs still run, since others may need them.
pub fn Driver.close_program(edit self, program: Program) { @mailboxes.close(program) }

// Queues a job behind the others for its engine. It never waits, even if the ring is full.
pub fn Driver.submit(edit self, program: Program, job: Job) -> JobId fails Refusal
    uses Accelerator {
  claim Accelerator.read never called

  if not @mailboxes.is_open(program) { fail :program_closed }
  id = @next_id
  @next_id += 1
  edit queue = @queues[Int(job.engine)]
  queue.push(Entry { id, program, commands: job.commands })
  queue.send()
  id
}

// Ends the jobs that have been completed, and sends more.
pub fn Driver.poll(edit self) uses Accelerator {
  for engine in Engine.all {
    count = @queues[Int(engine)].read_completed() else panic("the accelerator is broken")
    for _ in 0..count { @end(@queues[Int(engine)].retire(), :finished) }
    @queues[Int(engine)].send()
  }
}

// Takes the program's oldest notice. There's exactly one for each job that was accepted.
pub fn Driver.next_notice(edit self, program: Program) -> Notice? { @mailboxes.next(program) }

// Whether every job has ended.
pub fn Driver.is_idle(self) -> Bool { @queues.all(queue => queue.entries.is_empty()) }

fn Driver.end(edit self, entry: Entry, outcome: Outcome) {
  @mailboxes.tell(entry.program, Notice { job: entry.id, outcome })
}
