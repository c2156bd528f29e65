// One engine's unfinished jobs, and the ring that the first of them have been sent to.

part ring, proofs/queue

import ./buffers { Buffer, Buffers, Job }
import ./device { Accelerator, Address, Engine, Packet, Position, Sequence, ring_size }
import ./ledger { Ledger, Row }
import ./losses { Link }
import ./notices { JobId, Loss, no_job }
import ./programs { Program }
import ./watchdog { Activity }
import ./window { Window }

// The job mustn't start until the other engine has ended all of its jobs up to `after`. It's in
// place if it writes a buffer that it also reads.
pub data Entry { id: JobId, program: Program, commands: Address, after: JobId, is_in_place: Bool }

// The entries are in order of id. The first `sent` are in the ring, and the rest wait for room.
// None stores its Sequence, which follows from its place after `completed`.
pub type Queue {
  pub readonly engine: Engine,
  pub readonly entries: Deque<Entry> = Deque(),
  pub readonly sources: Ledger<JobId> = Ledger(),   // The jobs whose output each entry reads.
  pub readonly outputs: Ledger<Buffer> = Ledger(),  // The buffers that each entry writes.
  pub readonly sent: Size = 0,
  pub readonly completed: Sequence = 0,
  // The entries as they were pushed, before any wait was erased.
  pub readonly jobs: ProofOnly<SpecMap<JobId, Entry>> = proof_only(SpecMap()),
  // The packet that was last written to each slot.
  ring: ProofOnly<[Packet; ring_size]> = proof_only([Packet { commands: 0 }; ring_size]),
  // What the engine's doorbell was last set to.
  pub readonly doorbell: ProofOnly<Sequence> = proof_only(0),
}
  claim @sent <= @entries.size and @sent <= ring_size
  claim is_in_order(@entries.items())
  claim every entry in @entries {
    @jobs.get(entry.id) is some(pushed) and entry.is_from(pushed)
  }
  claim every job: JobId {
    not @jobs.has(job) or any entry in @entries { entry.id == job }
  }

  claim every entry in @entries { no_job < entry.id and no_job <= entry.after }
  claim every row in @sources.rows { @jobs.has(row.job) }
  claim every row in @outputs.rows { @jobs.has(row.job) }

  // The engine will find the first `sent` entries in the ring, in order.
  claim every i in 0..@sent {
    packet_in(@ring, @completed, i).commands == @entries[i].commands
  }

pub spec fn is_in_order(entries: [Entry]) -> Bool {
  every j in 0..entries.size {
    every i in 0..j { entries[i].id < entries[j].id }
  }
}

// Says that every job in the queue comes after `job`.
pub spec fn Queue.is_past(self, job: JobId) -> Bool {
  every queued: JobId { not @jobs.has(queued) or job < queued }
}

pub spec fn Entry.is_from(self, pushed: Entry) -> Bool {
  self == pushed or self == Entry { ..pushed, after: no_job }
}

pub spec fn Queue.starts_with(self, job: JobId) -> Bool {
  @jobs.has(job) and every other: JobId { not @jobs.has(other) or job <= other }
}

// Says that only the ring has changed.
pub spec fn Queue.has_same_jobs(self, was: Queue) -> Bool {
  @engine == was.engine
    and identical(@jobs, was.jobs)
    and identical(@sources, was.sources)
    and identical(@outputs, was.outputs)
    and @entries.size == was.entries.size
    and @window().ids == was.window().ids
    and @completed == was.completed
}

// Says that the first entry has gone, and that the rest have their packets still.
pub spec fn Queue.is_one_on_from(self, was: Queue) -> Bool {
  @sent == was.sent - 1
    and @completed == was.completed.plus(1)
    and @entries.items() == was.entries.items()[1..]
    and identical(@jobs, was.jobs.without(was.entries[0].id))
    and every i in 0..@sent { @packet(i) == was.packet(i + 1) }
}

// Says that the jobs that are left from `was` have the rows that they had, and no others do.
pub spec fn Queue.has_kept_rows_from(self, was: Queue) -> Bool {
  every job: JobId {
    (every source: JobId {
      @sources.has(job, source) == (was.sources.has(job, source) and @jobs.has(job))
    })
      and every buffer: Buffer {
        @outputs.has(job, buffer) == (was.outputs.has(job, buffer) and @jobs.has(job))
      }
  }
}

pub spec fn Queue.has_same_ring(self, was: Queue) -> Bool {
  @sent == was.sent
    and @completed == was.completed
    and @ring == was.ring
    and @doorbell == was.doorbell
}

pub fn Queue.new(engine: Engine) -> Queue { Queue { engine } }

// Queues the newest job, and records its use of the buffers, which decides what it waits for.
pub fn Queue.push(edit self, id: JobId, program: Program, job: Job, edit buffers: Buffers) {
  proved require every earlier: JobId { not @jobs.has(earlier) or earlier < id }
  proved require buffers.can_record(id, job)
  claim @entries.last() is some(entry)
    and entry == Entry { ..entry, id, program, commands: job.commands }
    and @entries.items() == old @entries.items() + [entry]
    and identical(@jobs, (old @jobs).with_entry(id, entry))
    and buffers.has_recorded(old buffers, id, job, entry.after, entry.is_in_place)
  claim @engine == old @engine and @has_same_ring(old self)
  claim every reader: JobId {
    every source: JobId {
      @sources.has(reader, source)
        == ((old @sources).has(reader, source)
          or (reader == id and (old buffers).submission(job).sources.has(source)))
    }
  }

  claim every writer: JobId {
    every buffer: Buffer {
      @outputs.has(writer, buffer)
        == ((old @outputs).has(writer, buffer) or (writer == id and job.writes.has(buffer)))
    }
  }

  add_sources(edit @sources, id, job.reads, buffers)
  add_outputs(edit @outputs, id, job.writes)
  (after, is_in_place) = buffers.record(id, job)
  entry = Entry { id, program, commands: job.commands, after, is_in_place }
  @entries.push_back(entry)
  @jobs = proof_only(@jobs.with_entry(id, entry))
}

fn add_sources(edit sources: Ledger<JobId>, id: JobId, reads: [Buffer], buffers: Buffers) {
  proved require every row in sources.rows { row.job <= id }
  claim sources.rows.items()
    == old sources.rows.items()
      + reads.map(buffer => Row { job: id, item: buffers.sound_writer(buffer) })

  for buffer in reads { sources.add(id, buffers.look_up_sound_writer(buffer)) }
}

fn add_outputs(edit outputs: Ledger<Buffer>, id: JobId, writes: [Buffer]) {
  proved require every row in outputs.rows { row.job <= id }
  claim outputs.rows.items()
    == old outputs.rows.items() + writes.map(buffer => Row { job: id, item: buffer })

  for buffer in writes { outputs.add(id, buffer) }
}

// Lists whose output each of the jobs reads.
pub fn Queue.links(self) -> List<Link> {
  claim every link in result { @sources.has(link.reader, link.source) }
  claim every row in @sources.rows {
    any link in result { link.reader == row.job and link.source == row.item }
  }

  @sources.rows.map(row => Link { source: row.item, reader: row.job })
}

pub fn Queue.has_job_up_to(self, id: JobId) -> Bool {
  claim result == not @is_past(id)

  @entries.first() is some(first) and first.id <= id
}

// Asks the engine how many of the entries it has completed. Returns none if its answer can't be
// true, as when the accelerator has dropped off the bus.
pub fn Queue.read_completed(self) -> Size? {
  claim if result is some(count) { count <= @sent }

  // It believes exactly those answers that name a packet in the ring, or the last one before them.
  claim Accelerator.read.calls.size == Int(@sent > 0) and (@sent > 0 or result == 0)
  claim every Accelerator.read(engine, register) returned bits {
    engine == @engine
      and register == :completed
      and every count in 0..=@sent { (result == count) == (bits == u32(@completed.plus(count))) }
  }

  if @sent == 0 { return 0 }
  latest = try Sequence.of(Accelerator.read(@engine, :completed))
  count = latest.since(@completed)
  if count <= @sent { count } else { none }
}

// Asks the engine what it's doing about the first entry, if that has been sent. The engines have to
// be paused, and all that they have completed has to be retired.
pub fn Queue.read_activity(self, other: Queue) -> Activity? {
  proved require @waits_rightly_for(other)
  claim (result is none) == (@sent == 0)

  // Only a running job can be blamed, so that mustn't be a guess.
  claim if result is some(:running(at)) {
    any Accelerator.read(engine, register) returned bits {
      engine == @engine and register == :position and bits == device.position_bits(at)
    }
  }

  // Nor may one be missed, or a reset would replay it as if it hadn't started.
  claim @sent == 0 or was_seen(@engine, result is some(:running(_)))

  // Waiting excuses an engine for any length of time, so the job has to be held back in fact.
  claim result is not some(:waiting_for(_)) or @is_held_back_by(other)

  // Standing still gets an engine reset, so before a wait is met and after can't look the same.
  claim if result is some(:idle) { @is_held_back_by(other) }
  claim if result is some(:ready) { not @is_held_back_by(other) }

  // An engine that shows any wait while its job is held back is believed, and so isn't reset.
  claim every Accelerator.read(_, register) returned bits {
    if register == :wait and device.wait_from_bits(bits) is not none and @is_held_back_by(other) {
      result is some(:waiting_for(_))
    }
  }

  if @sent == 0 { return none }
  if @read_position() is some(at) { return :running(at) }
  shows_wait = device.wait_from_bits(Accelerator.read(@engine, :wait)) is not none

  // The register can't say whether the wait is met. It may clear at once or stay set, and its
  // number may be stale. The other queue can, since all that's complete has been retired.
  proof window.right_waits_compare_rightly(other.window(), @packet(0).wait, @entries[0].after, 0)
  awaited = other.count_up_to(@entries[0].after)
  if awaited == 0 { return :ready }
  if shows_wait { :waiting_for(other.entries[awaited - 1].id) } else { :idle }
}

// Asks the engine where it is in the job that it's running, if any.
pub fn Queue.read_position(self) -> Position? {
  device.position_from_bits(Accelerator.read(@engine, :position))
}

// Asks the engine whether it's running the first entry. The engines have to be paused, and all that
// they have completed has to be retired.
pub fn Queue.read_is_running(self) -> Bool {
  claim if @sent == 0 { not result } else { was_seen(@engine, result) }

  @sent > 0 and @read_position() is not none
}

// Says that this call has read the engine's position register, and whether that showed a job.
pub spec fn was_seen(engine: Engine, is_running: Bool) -> Bool {
  any Accelerator.read(asked, register) returned bits {
    asked == engine
      and register == :position
      and (device.position_from_bits(bits) is not none) == is_running
  }
}

// Removes the first entry, which the engine has completed.
pub fn Queue.retire(edit self) -> Entry {
  proved require @sent > 0
  claim result == (old @entries)[0] and @is_one_on_from(old self)
  claim @is_rung() == (old self).is_rung()
  claim (old @jobs).get(result.id) is some(pushed) and result.is_from(pushed)
  claim every job: JobId { not @jobs.has(job) or result.id < job }
  claim @has_kept_rows_from(old self)

  proof retiring_shifts_packets(@ring, @completed)
  @sent -= 1
  @completed = @completed.plus(1)
  entry = @entries.remove(0)
  @jobs = proof_only(@jobs.without(entry.id))
  @sources.retire(entry.id)
  @outputs.retire(entry.id)
  entry
}

// Gives this loss to each of the queue's jobs that doesn't have one yet.
pub fn Queue.add_all(self, edit lost: Map<JobId, Loss>, loss: Loss) {
  claim every job: JobId {
    lost.get(job)
      == if @jobs.has(job) and not (old lost).has(job) { some(loss) } else { (old lost).get(job) }
  }

  for done, entry in @entries {
    invariant every i in 0..done { lost.has(@entries[i].id) }
    invariant every job: JobId {
      lost.get(job) == (old lost).get(job)
        or (@jobs.has(job) and not (old lost).has(job) and lost.get(job) == loss)
    }

    if not lost.has(entry.id) { lost[entry.id] = loss }
  }
}

// Removes the lost jobs and returns them. The rest have new places, so all have to be sent again,
// as do the other queue's, whose waits name those places. The engines have to be paused till then.
pub fn Queue.withdraw(edit self, lost: Map<JobId, Loss>) -> List<Entry> {
  // Each job is either returned or kept, and those that are kept stay in order.
  claim result == (old @entries).into_list().filter(entry => lost.has(entry.id))
  claim @entries.into_list() == (old @entries).into_list().filter(entry => not lost.has(entry.id))
  claim every job: JobId {
    @jobs.get(job) == if lost.has(job) { none } else { (old @jobs).get(job) }
  }

  claim @has_kept_rows_from(old self)
  claim @sent == 0 and @completed == old @completed and is_in_order(result)
  claim every entry in result {
    lost.has(entry.id) and (old @jobs).get(entry.id) is some(pushed) and entry.is_from(pushed)
  }

  claim every job: JobId {
    if lost.has(job) and (old @jobs).has(job) {
      any entry in result { entry.id == job }
    }
  }

  proof filtering_keeps_order(@entries.items(), entry => lost.has(entry.id))
  proof filtering_keeps_order(@entries.items(), entry => not lost.has(entry.id))
  @sent = 0
  @jobs = proof_only(@jobs.filter((job, _) => not lost.has(job)))
  @sources.withdraw(lost)
  @outputs.withdraw(lost)
  all = replace(edit @entries, Deque()).into_list()
  @entries = Deque.of(all.filter(entry => not lost.has(entry.id)))
  all.filter(entry => lost.has(entry.id))
}

// Puts the jobs that were withdrawn from both queues in one list, in order.
pub fn merged(take first: List<Entry>, take second: List<Entry>) -> List<Entry> {
  proved require is_in_order(first) and is_in_order(second)
  proved require every one in first {
    every other in second { one.id != other.id }
  }

  claim is_in_order(result)
  claim every entry in result { first.has(entry) or second.has(entry) }
  claim (every entry in first { result.has(entry) }) and every entry in second { result.has(entry) }

  var all = first
  all.append(second)
  all.sort_by(entry => entry.id)
  all
}

// Follows a reset, after which the engine counts from 0 again.
pub fn Queue.restart(edit self) {
  claim @entries == old @entries and @sent == 0 and @completed == 0

  @sent = 0
  @completed = 0
  @doorbell = proof_only(0)
}
