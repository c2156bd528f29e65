// A driver for the accelerator that device.stet describes. It runs jobs from several programs, and
// tells each program how its jobs ended.

pub module

import ./buffers { Buffers }
import ./device { Accelerator, Engine }
import ./notices { Mailboxes }
import ./queue { Entry, Queue }

pub type Loss = notices.Loss

pub type Buffer = buffers.Buffer
pub type Job = buffers.Job
pub type Program = notices.Program
pub type JobId = notices.JobId
pub type Notice = notices.Notice
pub type Outcome = notices.Outcome

// Why a job wasn't accepted. It gets no id and no notice.
pub type Refusal = program_closed | buffer_forgotten

Refusal is Shown {
  fn text(self) -> Text {
    match self {
      :program_closed => "the program has been closed"
      :buffer_forgotten => "one of the job's buffers has been forgotten"
    }
  }
}

// It's unique because a copy would write to the same rings, and end the same jobs again.
pub unique type Driver {
  queues: [Queue; 2] = [Queue(:drawing), Queue(:copying)],
  mailboxes: Mailboxes = Mailboxes(),
  buffers: Buffers = Buffers(),
  next_id: JobId = 1,
}

// The accelerator has to be as it is at power-on.
pub fn Driver.new() -> Driver { Driver {} }

pub fn Driver.open_program(edit self) -> Program { @mailboxes.open() }

// Drops the program's notices, now and later. Its jobs still run, since others may need them.
pub fn Driver.close_program(edit self, program: Program) { @mailboxes.close(program) }

// Starts tracking a piece of memory. Any program's jobs may use it.
pub fn Driver.add_buffer(edit self) -> Buffer { @buffers.add() }

// Jobs that have already been submitted aren't affected.
pub fn Driver.forget_buffer(edit self, buffer: Buffer) { @buffers.forget(buffer) }

// Queues a job behind the others for its engine. It sees its buffers as if all jobs ran one at a
// time, in the order of submission. This call never waits, even if the ring is full.
pub fn Driver.submit(edit self, program: Program, job: Job) -> JobId fails Refusal
    uses Accelerator {
  claim Accelerator.read never called

  if not @mailboxes.is_open(program) { fail :program_closed }
  if not @buffers.knows_all(job) { fail :buffer_forgotten }
  id = @next_id
  @next_id += 1
  after = @buffers.record(id, job)
  @queues[Int(job.engine)].push(Entry { id, program, commands: job.commands, after })
  _ = @send(job.engine)
  id
}

// Ends the jobs that have been completed, and sends more.
pub fn Driver.poll(edit self) uses Accelerator {
  for engine in Engine.all {
    count = @queues[Int(engine)].read_completed() else panic("the accelerator is broken")
    for _ in 0..count { @finish_first(engine) }
  }

  @fill_rings()
}

// Takes the program's oldest notice. There's exactly one for each job that was accepted.
pub fn Driver.next_notice(edit self, program: Program) -> Notice? { @mailboxes.next(program) }

// Whether every job has ended.
pub fn Driver.is_idle(self) -> Bool { @queues.all(queue => queue.entries.is_empty()) }

// Ends the engine's first job, which it has completed.
fn Driver.finish_first(edit self, engine: Engine) {
  entry = @queues[Int(engine)].retire()

  // What it waited for is complete too, even if that engine's register was read too early to say
  // so.
  other = Int(engine.other())
  while @queues[other].has_job_up_to(entry.after) { @end(@queues[other].retire(), :finished) }
  @end(entry, :finished)
}

// Sending one engine's jobs can unblock the other's, so this goes back and forth.
fn Driver.fill_rings(edit self) {
  loop {
    _ = @send(:drawing)
    if not @send(:copying) { return }
  }
}

fn Driver.send(edit self, engine: Engine) -> Bool {
  match engine {
    :drawing => @queues[0].send(edit @queues[1])
    :copying => @queues[1].send(edit @queues[0])
  }
}

fn Driver.end(edit self, entry: Entry, outcome: Outcome) {
  @mailboxes.tell(entry.program, Notice { job: entry.id, outcome })
}
