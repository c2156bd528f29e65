// A driver for the accelerator that device.stet describes. It runs jobs from several programs,
// recovers from those that hang, and tells each program how its jobs ended.

pub module

part account, failing, looking, promises, recovery, rules, shutting_out

import ./buffers { Buffers }
import ./conduct { Limits }
import ./device { Accelerator, Engine }
import ./losses
import ./notices { no_job }
import ./programs { Programs }
import ./queue {
  Entry, Queue, is_in_order, merged, pushing_keeps_waits, retiring_keeps_waits, was_seen,
}
import ./stopwatch { RunningTime }
import ./watchdog { Sighting, Trail, Watchdog }
import ./window

pub type Buffer = buffers.Buffer
pub type Job = buffers.Job
pub type OffenceLimit = conduct.OffenceLimit
pub type Program = programs.Program
pub type JobId = notices.JobId
pub type Notice = notices.Notice
pub type Outcome = notices.Outcome
pub type Loss = notices.Loss
pub type Verdict = watchdog.Verdict

// Why a job wasn't accepted. It gets no id and no notice.
pub type Refusal = program_closed | shut_out | buffer_forgotten | device_lost

Refusal is Shown {
  fn text(self) -> Text {
    match self {
      :program_closed => "the program has been closed"
      :shut_out => "the program has been shut out"
      :buffer_forgotten => "a buffer has been forgotten"
      :device_lost => "the accelerator couldn't be recovered"
    }
  }
}

// The accelerator has to be as it is at power-on. A job is hung if it goes back, or gets no further
// for as long as `patience`.
pub fn Driver.new(patience: Duration) -> Driver {
  require patience > 0s
  claim result.is_rung() and not result.is_shut_down and result.buffers.history.jobs.is_empty()
  claim result.watchdog.patience == patience

  Driver { watchdog: Watchdog(patience) }
}

// A job of the program's overruns if it runs for longer than `time_limit`, not counting pauses to
// recover or to shut a program out. Each job that's hung or overruns is an offence. Both limits
// still apply once the program is closed.
pub fn Driver.open_program(
  edit self,
  time_limit: Duration? = none,
  offence_limit: OffenceLimit? = none,
) -> Program {
  require if time_limit is some(time) { time > 0s }
  claim @programs.has(result) and not (old @programs).has(result)
  claim every program: Program {
    spec was = old @programs
    if program == result {
      not @programs.was_shut_out(program)
        and @programs.limits_of(program) == Limits { time: time_limit, offences: offence_limit }
    } else {
      @programs.was_shut_out(program) == was.was_shut_out(program)
        and @programs.limits_of(program) == was.limits_of(program)
    }
  }

  @programs.open(Limits { time: time_limit, offences: offence_limit })
}

// Drops the program's notices, now and later. Its jobs still run, since others may need them.
pub fn Driver.close_program(edit self, program: Program) {
  claim not @programs.has(program)
  claim every other: Program {
    @programs.was_closed(other) == (other == program or (old @programs).was_closed(other))
  }

  @programs.close(program)
}

// Shuts a program out for good, whether it's open or closed. Its jobs that haven't started fail at
// once, one that's running gets one more patience, and new ones are refused. This resets nothing,
// and only returns an account if the accelerator can't be believed, so that the driver shuts down.
pub fn Driver.shut_out(edit self, program: Program) -> ignorable Recovery? uses Accelerator {
  claim @has_only_shut_out(old self, program)
  claim Accelerator.reset_engine never called and Accelerator.reset_chip never called

  // None of the program's jobs is left to start.
  claim @is_shut_down or (old @programs).was_shut_out(program) or every job: JobId {
    @programs.owners.get(job) != program or @cannot_start(old self, job)
  }

  // The stopwatch skips both gaps between readings that may hold a pause.
  claim @is_shut_down
    or @watchdog.stopwatch.skips == :next_two_gaps
    or Accelerator.pause never called
  claim Accelerator.pause called or identical(@watchdog, old @watchdog)

  // It does nothing the second time, or after a shutdown.
  claim if old @is_shut_down or (old @programs).was_shut_out(program) {
    Driver.pause_and_shut_out never called
      and identical(@programs.outcomes, old @programs.outcomes)
      and identical(@watchdog, old @watchdog)
  }

  claim never uses Accelerator except [Driver.pause_and_shut_out]
  claim never uses Queue.withdraw except [Driver.pause_and_shut_out]

  // It only shuts down if a completion is impossible, and then the engines stay paused.
  claim (result is not none) == Queue.read_completed returned none
  claim @is_shut_down == (old @is_shut_down or result is not none)
  claim if result is not none {
    is_paused()
  } else {
    Accelerator.resume.calls.size == Accelerator.pause.calls.size
  }

  if @is_shut_down or @programs.is_shut_out(program) { return none }
  if @programs.has_unfinished(program) { return @pause_and_shut_out(program) }
  @programs.shut_out(program)
  none
}

// It fails for a closed program, of which nothing may be left.
pub fn Driver.is_shut_out(self, program: Program) -> Bool fails Refusal {
  claim fails == not @programs.has(program)
  claim if succeeds { result == @programs.was_shut_out(program) }

  if not @programs.is_open(program) { fail :program_closed }
  @programs.is_shut_out(program)
}

// Starts tracking a piece of memory. Any program's jobs may use it.
pub fn Driver.add_buffer(edit self) -> Buffer { @buffers.add() }

// Jobs that have already been submitted aren't affected.
pub fn Driver.forget_buffer(edit self, buffer: Buffer) {
  claim every other: Buffer {
    @buffers.knows(other) == (other != buffer and (old @buffers).knows(other))
      and (other == buffer or @buffers.users(other) == (old @buffers).users(other))
  }

  @buffers.forget(buffer)
}

// Returns the failed job that should have filled the buffer. Until the buffer is written again or
// refilled, any job that reads it fails too.
pub fn Driver.spoiled_by(self, buffer: Buffer) -> JobId? fails Refusal {
  spec source = @buffers.source_of(buffer)
  claim fails == not @buffers.knows(buffer)
  claim if succeeds {
    result == if @has_failed(source) { some(source) } else { none }
  }

  if not @buffers.knows_all([buffer]) { fail :buffer_forgotten }
  @buffers.spoiled_by(buffer)
}

// Says whether any program's job that reads or writes the buffer hasn't ended. One that has failed
// may still count, until the jobs that were ahead of it on its engine have ended.
pub fn Driver.is_in_use(self, buffer: Buffer) -> Bool fails Refusal uses nothing {
  claim fails == not @buffers.knows(buffer)

  // If it isn't in use, every job that was queued with it has ended.
  claim if succeeds and not result {
    every user in @buffers.users(buffer) { @outcome(user) is not none }
  }

  // If it is, one of those hasn't, or has failed behind a job that hasn't.
  claim if succeeds and result {
    any user in @buffers.users(buffer) {
      @outcome(user) is none or (@has_failed(user) and @has_unfinished_ahead(user))
    }
  }

  if not @buffers.knows_all([buffer]) { fail :buffer_forgotten }
  Engine.all.any(engine => @queues[Int(engine)].has_job_up_to(@buffers.last_use(buffer, engine)))
}

// Tells the driver that all that's in the buffer has just been replaced, without the accelerator.
// Returns whether that cleared it, which is whether it was spoiled. An unfinished job that writes
// the buffer still will, so new readers wait for that job, and fail if it does.
pub fn Driver.refill(edit self, buffer: Buffer) -> ignorable Bool fails Refusal uses nothing {
  claim fails == not (old @buffers).knows(buffer)
  claim if succeeds {
    result == (old self).has_failed((old @buffers).source_of(buffer))
  }

  // A new reader no longer gets the output of a job that has failed.
  claim not @has_failed(@buffers.source_of(buffer))

  // It changes nothing but this buffer, and only changes that if it was spoiled.
  claim identical(self, Driver { ..old self, buffers: @buffers })
  claim every other: Buffer {
    (other == buffer and (old @buffers).is_spoiled(buffer))
      or @buffers.source_of(other) == (old @buffers).source_of(other)
  }

  claim every other: Buffer {
    @buffers.knows(other) == (old @buffers).knows(other)
      and @buffers.users(other) == (old @buffers).users(other)
  }

  if not @buffers.knows_all([buffer]) { fail :buffer_forgotten }
  @buffers.refill(buffer)
}

// Queues a job behind the others for its engine. It sees its buffers as if all jobs ran one at a
// time, in the order of submission. This call never waits, even if the ring is full.
pub fn Driver.submit(edit self, program: Program, job: Job) -> JobId fails Refusal
    uses Accelerator {
  claim Accelerator.read never called
  claim never uses Accelerator except [Accelerator.write_packet, Accelerator.ring_doorbell]

  // It ends no other job, and only ends this one if its input is lost.
  claim every id: JobId {
    @outcome(id) == (old self).outcome(id)
      or (id == old @next_id and @outcome(id) is some(:failed(:input_lost(_))))
  }

  // A job is only refused for one of these reasons, and then nothing changes.
  claim fails
    == (old @is_shut_down
      or not (old @programs).has(program)
      or (old @programs).was_shut_out(program)
      or any buffer in job.reads + job.writes { not (old @buffers).knows(buffer) })
  claim if fails {
    identical(self, old self)
      and Accelerator.write_packet never called
      and Accelerator.ring_doorbell never called
  }

  // Otherwise it gets a new id, and its program is owed a notice.
  claim if succeeds {
    result == old @next_id
      and @buffers.history.jobs == old @buffers.history.jobs + [(old @buffers).submission(job)]
      and identical(@programs.owners, (old @programs.owners).with_entry(result, program))
  }

  claim every buffer: Buffer {
    @buffers.source_of(buffer)
      == if succeeds and job.writes.has(buffer) {
        old @next_id
      } else {
        (old @buffers).source_of(buffer)
      }
  }

  // Unless it fails at once, it becomes a user of each buffer that it reads or writes.
  claim every buffer: Buffer {
    spec is_user =
      succeeds and @outcome(old @next_id) is none and (job.reads + job.writes).has(buffer)
    every user: JobId {
      @buffers.users(buffer).has(user)
        == ((old @buffers).users(buffer).has(user) or (is_user and user == old @next_id))
    }
  }

  if @is_shut_down { fail :device_lost }
  if not @programs.is_open(program) { fail :program_closed }
  if @programs.is_shut_out(program) { fail :shut_out }
  if not (@buffers.knows_all(job.reads) and @buffers.knows_all(job.writes)) {
    fail :buffer_forgotten
  }

  id = @next_id
  @next_id += 1
  @programs.promise(program, id)
  for buffer in job.reads {
    source = @buffers.spoiled_by(buffer) else continue
    @buffers.record_failed(id, job)
    @programs.tell(program, Notice { job: id, outcome: :failed(:input_lost(source)) })
    return id
  }

  @queues[Int(job.engine)].push(id, program, job, edit @buffers)
  spec queue = @queue(job.engine)
  proof pushing_keeps_waits(
    (old self).queue(job.engine),
    queue,
    @queue(job.engine.other()),
    queue.entries[queue.entries.size - 1],
  )
  _ = @send(job.engine)
  id
}

// Ends the jobs that have been completed, sends more, and recovers if something has hung. Call it
// often, even when nothing seems to be happening. `now` is how long the accelerator has been on,
// by any reading that was taken since the previous poll returned.
pub fn Driver.poll(edit self, now: Duration) -> ignorable Recovery? uses Accelerator {
  // The result is true to all that has failed, been blamed or been shut out (promises.stet).
  claim @is_accounted_for(old self, result, (old @watchdog.stopwatch).time_at(now))

  // The stopwatch skips the gap after a recovery, and none after an ordinary look.
  claim @is_shut_down
    or @watchdog.stopwatch.has_ticked(old @watchdog.stopwatch, now, result is not none)

  // A job is only taken to have gone back if its position register has shown that.
  claim every engine: Engine { @has_true_trail(old @watchdog, engine) }

  // A job that the last look found running is followed at every poll until the next.
  claim @is_shut_down
    or Driver.look_and_recover called
    or every engine: Engine { @has_followed(old @watchdog, engine) }

  // It shuts down exactly when a completion is impossible, or no reset is left to try.
  claim @is_shut_down == (old @is_shut_down or is_beyond_saving())

  // Jobs only fail while the engines are paused. Those stay paused after a shutdown, and only then.
  claim never uses Queue.withdraw except [Driver.shut_down, Driver.catch_up]
  claim never uses Driver.catch_up except [Driver.look_and_recover]
  claim before Driver.shut_down(_, _) { is_paused() }
  claim if old @is_shut_down {
    Accelerator.resume never called
  } else if @is_shut_down {
    is_paused()
  } else {
    Accelerator.resume.calls.size == Accelerator.pause.calls.size
  }

  // It only takes a look when the watchdog says that it's time.
  claim before Driver.look_and_recover(_, _) { Watchdog.tick(now: now) returned true }

  if @is_shut_down { return none }
  if not @collect() {
    Accelerator.pause()
    return @shut_down([])
  }

  @fill_rings()

  // So far, the queues have only lost jobs that finished.
  prove every engine: Engine {
    every job: JobId {
      spec was_queued = (old self).queue(engine).jobs.has(job)
      @queue(engine).jobs.has(job) == (was_queued and @outcome(job) != :finished)
    }
  }

  first_jobs = [@first_job(:drawing), @first_job(:copying)]
  if @watchdog.tick(now, first_jobs) {
    spec time = @watchdog.stopwatch.time
    account = @look_and_recover(now)
    prove account is not none or @has_done_no_harm(old self)
    prove if account is some(recovery) { @fails_with_cause(old self, recovery.findings) }
    prove if account is some(recovery) { @blames_rightly(old self, recovery.findings, time) }
    prove if account is some(recovery) { @shuts_out_rightly(old self, recovery) }
    prove account is none or @is_shut_down or @starts_no_shut_out_job(old self)
    return account
  }

  @follow(:drawing)
  @follow(:copying)
  none
}

// Takes the program's oldest notice. There's exactly one for each job that was accepted.
pub fn Driver.next_notice(edit self, program: Program) -> Notice? {
  claim @programs.hands_over(old @programs, program, result)

  @programs.next_notice(program)
}

// Counts the jobs that haven't ended yet.
pub fn Driver.unfinished(self) -> Size {
  claim (result == 0)
    == every job: JobId { not @buffers.history.has(job) or @outcome(job) is not none }

  prove every engine: Engine {
    @queue(engine).entries.is_empty() or @queue(engine).jobs.has(@queue(engine).entries[0].id)
  }

  @queues.sum(queue => queue.entries.size)
}

fn Driver.first_job(self, engine: Engine) -> JobId? { @queues[Int(engine)].entries.first()?.id }

// Ends the jobs that have been completed. Returns false if the accelerator can't be believed.
fn Driver.collect(edit self) -> Bool {
  claim @has_only_finished(old self)
  claim result == not Queue.read_completed returned none

  for engine in Engine.all {
    count = @queues[Int(engine)].read_completed() else return false
    for done in 0..count {
      invariant @has_only_finished(old self) and @queue(engine).sent >= count - done

      @finish_first(engine)
    }
  }

  true
}

// Ends the engine's first job, which it has completed.
fn Driver.finish_first(edit self, engine: Engine) {
  proved require @queue(engine).sent > 0
  claim @queue(engine).sent == (old self).queue(engine).sent - 1
  claim @has_only_finished(old self)

  // What it waited for is complete too, even if the driver hasn't yet read that from a register.
  after = @queues[Int(engine)].entries[0].after
  while @queues[Int(engine.other())].has_job_up_to(after) {
    invariant @has_only_finished(old self) and identical(@queue(engine), (old self).queue(engine))

    proof window.awaited_jobs_have_been_sent(
      @queue(engine.other()).window(),
      @queue(engine).packet(0).wait,
      after,
    )
    @finish(engine.other())
  }

  @finish(engine)
}

fn Driver.finish(edit self, engine: Engine) {
  proved require @queue(engine).sent > 0
  proved require @queue(engine).entries.first() is some(first)
    and @queue(engine.other()).is_past(first.after)
  claim identical(@queue(engine.other()), (old self).queue(engine.other()))
  claim @queue(engine).sent == (old self).queue(engine).sent - 1
  claim @has_only_finished(old self)

  entry = @queues[Int(engine)].retire()
  proof retiring_keeps_waits((old self).queue(engine), @queue(engine), @queue(engine.other()))
  @programs.tell(entry.program, Notice { job: entry.id, outcome: :finished })
}

// Reads the position of the engine's first job, if the last look found it running. The engines
// aren't paused, so that job may just have completed, and the position be the next one's. That does
// no harm, since a look only judges a job that still hasn't completed.
//
// A job that has gone back is left for the next look, which is a period away at most. An extra one
// would pause the other engine in the middle of its period, and so cut its job's patience short.
fn Driver.follow(edit self, engine: Engine) {
  claim @has_true_trail(old @watchdog, engine) and @has_followed(old @watchdog, engine)
  claim @watchdog.is_same_for(engine.other(), old @watchdog)
  claim never uses Accelerator except [Accelerator.read]

  queue = @queues[Int(engine)]
  first = queue.entries.first() else return
  if @watchdog.saw_running(engine, first.id) and queue.read_position() is some(position) {
    @watchdog.follow(engine, position)
  }
}

// Sending one engine's jobs can unblock the other's, so this goes back and forth.
fn Driver.fill_rings(edit self) {
  claim @is_rung() or not (old self).is_rung()
  claim identical(self, Driver { ..old self, queues: @queues })

  loop {
    _ = @send(:drawing)
    if not @send(:copying) { return }
  }
}

fn Driver.send(edit self, engine: Engine) -> Bool {
  claim @is_rung() or not (old self).is_rung()
  claim identical(self, Driver { ..old self, queues: @queues })

  // The slice shows the compiler that the two queues are apart. `edit_two` would too, but then the
  // proof of `resume` takes minutes.
  (drawing, copying) = (Int(Engine.drawing), Int(Engine.copying))
  match engine {
    :drawing => @queues[..copying][drawing].send(edit @queues[copying])
    :copying => @queues[copying].send(edit @queues[..copying][drawing])
  }
}
