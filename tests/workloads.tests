// Runs random workloads from two programs, while the engines race with the driver. The rules are
// judged from what was submitted and what the simulator saw, with none of the driver's own logic.

import random
import ../device { Accelerator, Engine }
import ../simulator { Cure, Event, Fault, Lab, Simulator, Work }
import ../unhang { Buffer, JobId, OffenceLimit, Outcome, Program }
import ./rig { Rig, short_patience }

const buffer_count = 6

// Here a job is known by its place in the list of plans, which is also its address.
data Plan { is_game: Bool, engine: Engine, work: Work, reads: List<Input>, writes: List<Int> }

// `writer` is the job whose output this would be, if jobs ran one at a time. If it's a refill
// instead, `refilled_at` counts the events that came before that. Both are set at submission.
data Input { buffer: Int, writer: Int? = none, refilled_at: Size? = none }

// The driver said that the buffer wasn't in use, after this many jobs and `at` events.
data Release { buffer: Int, jobs: Size, at: Size }

// One launch of a program. `shut_out_at` counts the events that came before it was shut out.
data Launch {
  program: Program,
  time_limit: Duration? = none,
  offence_limit: OffenceLimit? = none,
  offences: List<Duration> = [],
  shut_out_at: Size? = none,
}

// The first launch is the editor, and the last is the game, which is launched again whenever it's
// shut out. `owners` has each job's launch, and `contents` has what a new job would read.
data Desktop {
  rig: Rig,
  rng: random.Rng,
  plans: List<Plan>,
  buffers: List<Buffer>,
  launches: List<Launch>,
  burst: Int,  // About how many jobs are submitted for each poll.
  owners: List<Size> = [],
  events: List<Event> = [],
  contents: List<Input> = List.filled_by(buffer_count, buffer => Input { buffer }),
  outcomes: Map<Int, Outcome> = Map(),
  releases: List<Release> = [],
  last_submission: Duration = 0s,
}

test "every rule holds, whatever hangs and whenever the driver polls" (seed: u32) {
  set_time_limit(120s)
  var rng = random.new(seed)
  plans = random_plans(edit rng)
  with Accelerator, Lab = racing_simulator(edit rng) {
    var desktop = Desktop.new(plans, rng)
    while desktop.has_job_to_submit() {
      desktop.submit_next()
      desktop.perhaps_poll()
    }

    while desktop.wait_if_busy() { desktop.poll() }
    desktop.expect_rules_to_hold()
  }
}

test "every rule holds while the game is given limits, shut out and launched again" (seed: u32) {
  set_time_limit(120s)
  var rng = random.new(seed)
  plans = without_double_freezes(random_plans(edit rng))
  with Accelerator, Lab = racing_simulator(edit rng) {
    var desktop = Desktop.new(plans, rng)
    desktop.launch_game()
    while desktop.has_job_to_submit() {
      desktop.submit_next()
      desktop.perhaps_shut_out_game()
      desktop.perhaps_poll()
    }

    while desktop.wait_if_busy() {
      desktop.perhaps_shut_out_any_game()
      desktop.poll()
    }

    desktop.expect_rules_to_hold()
  }
}

test "every rule holds while buffers are asked about and refilled, whatever is still using them" (
  seed: u32,
) {
  set_time_limit(120s)
  var rng = random.new(seed)
  plans = without_double_freezes(random_plans(edit rng))
  with Accelerator, Lab = racing_simulator(edit rng) {
    var desktop = Desktop.new(plans, rng)
    desktop.launch_game()
    while desktop.has_job_to_submit() {
      job = desktop.submitted().size
      if desktop.one_time_in(4) { desktop.refill(desktop.any_buffer()) }
      if job % 8 == 0 { desktop.ask_if_in_use(job / 8 % buffer_count) }
      desktop.submit_next()
      desktop.perhaps_shut_out_game()
      desktop.perhaps_poll()
    }

    while desktop.wait_if_busy() {
      desktop.perhaps_shut_out_any_game()
      desktop.poll()
      if desktop.one_time_in(20) { desktop.ask_if_in_use(desktop.any_buffer()) }
    }

    desktop.expect_rules_to_hold()
  }
}

fn racing_simulator(edit rng: random.Rng) -> Simulator {
  Simulator.new(access_time: rng.below(3) * 1us)
}

fn random_plans(edit rng: random.Rng) -> List<Plan> {
  drawing_percent = [5, 50, 95][rng.below(3)]
  sharing_percent = [1, 10, 30][rng.below(3)]
  fault_percent = [0, 1, 10][rng.below(3)]
  may_die = rng.below(5) == 0
  List.filled_by(1 + rng.below(800), _ => {
    var reads = List<Input>(), writes = List<Int>()
    for buffer in 0..buffer_count {
      if rng.below(100) < sharing_percent { reads.push(Input { buffer }) }
      if rng.below(100) < sharing_percent { writes.push(buffer) }
    }

    var work = Work { length: 1 + rng.below(5) }
    if rng.below(30) == 0 { work.pace = short_patience / (1 + rng.below(3)) }
    if rng.below(100) < fault_percent {
      at = rng.below(work.length)
      work.fault = [Fault.stalls_at(at), Fault.loops_at(at), Fault.misses_start][rng.below(3)]
      work.cure = Cure.all[rng.below(if may_die { 3 } else { 2 })]
    }

    engine: Engine = if rng.below(100) < drawing_percent { :drawing } else { :copying }
    Plan { is_game: rng.below(2) == 0, engine, work, reads, writes }
  })
}

// If an engine freezes at a job that's then withdrawn, and again at the next, no driver could tell
// that from a reset that didn't help. shutting_out.tests has the exact answers for that.
fn without_double_freezes(take drawn: List<Plan>) -> List<Plan> {
  var plans = drawn, may_inherit_freeze = [false; 2]
  for edit plan in plans {
    if plan.work.fault != :misses_start { continue }
    if may_inherit_freeze[Int(plan.engine)] { plan.work = Work { length: plan.work.length } }
    if plan.is_game { may_inherit_freeze[Int(plan.engine)] = true }
  }

  plans
}

fn Desktop.new(take plans: List<Plan>, take rng: random.Rng) -> Desktop {
  var rig = Rig()
  buffers = List.filled_by(buffer_count, _ => rig.driver.add_buffer())
  launches = [rig.editor, rig.game].map(program => Launch { program })
  burst = [1, 10, 300][rng.below(3)]
  Desktop { rig, rng, plans, buffers, launches, burst }
}

fn Desktop.one_time_in(edit self, count: Int) -> Bool { @rng.below(count) == 0 }

fn Desktop.any_buffer(edit self) -> Int { @rng.below(buffer_count) }

fn Desktop.submitted(self) -> [Plan] { @plans[..@owners.size] }

fn Desktop.has_job_to_submit(self) -> Bool { @owners.size < @plans.size }

fn Desktop.submit_next(edit self) {
  if @launches[@launches.size - 1].shut_out_at is not none { @launch_game() }
  job = @owners.size
  edit plan = @plans[job]
  for edit input in plan.reads { input = @contents[input.buffer] }
  for buffer in plan.writes { @contents[buffer] = Input { buffer, writer: job } }
  reads = plan.reads.map(input => @buffers[input.buffer])
  writes = plan.writes.map(buffer => @buffers[buffer])
  owner = if plan.is_game { @launches.size - 1 } else { 0 }
  @rig.submit(@launches[owner].program, plan.engine, plan.work, reads, writes)
  @owners.push(owner)
  @last_submission = Lab.now()
}

// If the driver shuts down, the plans that haven't been submitted are dropped.
fn Desktop.perhaps_poll(edit self) {
  if not @one_time_in(@burst) { return }
  longest = [2, 20, 200][@rng.below(3)]
  Lab.advance(@rng.below(longest) * 1us)
  if @poll() { return }
  last = @owners.size - 1
  expect @rig.submit(@launches[@owners[last]].program, @plans[last].engine) fails :device_lost
  @plans.truncate(@owners.size)
}

// Lets the time until the next poll pass. Returns false if every job has ended.
fn Desktop.wait_if_busy(self) -> Bool {
  if @rig.driver.unfinished() == 0 { return false }
  if Lab.now() > @last_submission + 1s { panic("some job never ended") }
  Lab.advance(10us)
  true
}

fn Desktop.launch_game(edit self) {
  time_limit = [none, some(1us), some(short_patience)][@rng.below(3)]
  limit = OffenceLimit { count: 1 + @rng.below(3), span: short_patience * (1 + @rng.below(20)) }
  offence_limit = if @one_time_in(4) { none } else { some(limit) }
  program = @rig.driver.open_program(time_limit, offence_limit)
  @launches.push(Launch { program, time_limit, offence_limit })
}

fn Desktop.perhaps_shut_out_game(edit self) {
  if not @one_time_in(50) { return }
  Lab.advance(@rng.below(20) * 1us)
  @shut_out(@launches.size - 1)
}

// It may be an earlier launch, which has already been shut out.
fn Desktop.perhaps_shut_out_any_game(edit self) {
  if @one_time_in(300) { @shut_out(1 + @rng.below(@launches.size - 1)) }
}

fn Desktop.shut_out(edit self, launch: Size) {
  expect @rig.driver.shut_out(@launches[launch].program) is none
  @events.append(Lab.take_events())
  @launches[launch].shut_out_at = @launches[launch].shut_out_at else @events.size
}

// Checks that the poll shuts out just the programs that it should. Returns false at a shutdown.
fn Desktop.poll(edit self) -> ignorable Bool {
  now = Lab.now()
  recovery = @rig.driver.poll(now) else return true
  @events.append(Lab.take_events())
  var due = List<Program>()
  for finding in recovery.findings {
    if recovery.remedy == :shutdown or finding.verdict is not (:job_hung | :job_overran) {
      continue
    }

    edit launch = @launches[@owners[Int(finding.job) - 1]]
    launch.offences.push(now)
    limit = launch.offence_limit else continue
    count = launch.offences.count(date => now - date < limit.span)
    if count >= limit.count and launch.shut_out_at is none {
      launch.shut_out_at = @events.size
      due.push(launch.program)
    }
  }

  expect recovery.shut_out == due
  recovery.remedy != :shutdown
}

// Checks that each notice goes to its job's own program, and is that job's first.
fn Desktop.take_notices(edit self) {
  for index in 0..@launches.size {
    for (id, outcome) in @rig.notices(@launches[index].program) {
      job = Int(id) - 1
      expect @owners[job] == index and not @outcomes.has(job)
      @outcomes[job] = outcome
    }
  }
}

// Checks that the refill clears the buffer just if its writer has failed, and clears no other.
fn Desktop.refill(edit self, buffer: Int) {
  @take_notices()
  @events.append(Lab.take_events())
  var spoilers = @buffers.map(each_buffer => @rig.driver.spoiled_by(each_buffer))
  is_spoiled = @contents[buffer].writer is some(job) and @outcomes.get(job) is some(:failed(_))
  expect @rig.driver.refill(@buffers[buffer]) == is_spoiled
  spoilers[buffer] = none
  expect @buffers.map(each_buffer => @rig.driver.spoiled_by(each_buffer)) == spoilers
  if not is_spoiled { return }

  // Any job that's still to write the buffer will overwrite the refill.
  @contents[buffer] = Input { buffer, refilled_at: @events.size }
  for job, plan in @plans[..@owners.size] {
    if plan.writes.has(buffer) and not @outcomes.has(job) {
      @contents[buffer] = Input { buffer, writer: job }
    }
  }
}

// Checks that a buffer is in use while a job that names it hasn't ended, and otherwise only on
// account of a failed one that has an earlier job left on its engine.
fn Desktop.ask_if_in_use(edit self, buffer: Int) {
  @take_notices()
  @events.append(Lab.take_events())
  var must_be = false, may_be = false, has_unfinished = [false; 2]
  for job, plan in @submitted() {
    outcome = @outcomes.get(job)
    if outcome is none { has_unfinished[Int(plan.engine)] = true }
    if not plan.names(buffer) or outcome == :finished { continue }
    if outcome is none { must_be = true }
    if has_unfinished[Int(plan.engine)] { may_be = true }
  }

  if @rig.driver.is_in_use(@buffers[buffer]) {
    expect may_be
  } else {
    expect not must_be
    @releases.push(Release { buffer, jobs: @owners.size, at: @events.size })
  }
}

// Judges the whole run, once every job has ended.
fn Desktop.expect_rules_to_hold(edit self) {
  Lab.advance(short_patience)  // This gives a job that was failed a chance to run anyway.
  @events.append(Lab.take_events())
  for launch in @launches {
    expect @rig.driver.is_shut_out(launch.program) == (launch.shut_out_at is not none)
  }

  expect @buffers.all(buffer => not @rig.driver.is_in_use(buffer))
  @take_notices()
  outcomes =
    List.filled_by(@plans.size, job => @outcomes.get(job) else panic("a job had no notice"))
  expect_right_inputs(@plans, @events)
  expect_order_and_mild_resets(self, outcomes)
  expect_true_outcomes(self, outcomes)
  expect_no_start_once_shut_out(self)
  expect_no_touch_once_released(self)
  expect_true_spoilers(@contents, outcomes, @buffers.map(buffer => @rig.driver.spoiled_by(buffer)))
}

// From start to end, a job's inputs hold the whole output of the jobs that it was meant to read.
// If it was meant to read a refill, no job has written over that.
fn expect_right_inputs(plans: [Plan], events: [Event]) {
  var writers: [Int?; buffer_count] = [none; buffer_count], is_torn = [false; buffer_count]
  var written_at = [0; buffer_count]
  for index, event in events {
    (job, is_start) = match event {
      :started(_, address) => (Int(address), true)
      :completed(_, address) => (Int(address), false)
      :engine_reset(_) | :chip_reset => continue
    }

    for input in plans[job].reads {
      if not is_start and plans[job].writes.has(input.buffer) { continue }
      if input.refilled_at is some(at) {
        expect written_at[input.buffer] <= at
      } else {
        expect writers[input.buffer] == input.writer and not is_torn[input.buffer]
      }
    }

    for buffer in plans[job].writes {
      if writers[buffer] is some(previous) { expect previous <= job }
      writers[buffer] = job
      is_torn[buffer] = is_start
      written_at[buffer] = index + 1
    }
  }
}

fn expect_no_start_once_shut_out(desktop: Desktop) {
  for index, event in desktop.events {
    :started(_, address) = event else continue
    if desktop.launches[desktop.owners[Int(address)]].shut_out_at is some(at) { expect index < at }
  }
}

// Once a buffer isn't in use, no earlier job that names it is running, or ever runs again.
fn expect_no_touch_once_released(desktop: Desktop) {
  plans = desktop.plans

  // This counts the events up to the end of each job's last run.
  var stopped_at = List.filled(plans.size, 0), running: [Int?; 2] = [none; 2]
  for index, event in desktop.events {
    if event is :started(engine, address) { running[Int(engine)] = Int(address) }
    for job in running {
      if job is some(touching) { stopped_at[touching] = index + 1 }
    }

    match event {
      :started(_, _) => {}
      :completed(engine, _) | :engine_reset(engine) => running[Int(engine)] = none
      :chip_reset => running = [none; 2]
    }
  }

  for release in desktop.releases {
    for job, plan in plans[..release.jobs] {
      if plan.names(release.buffer) { expect stopped_at[job] <= release.at }
    }
  }
}

fn expect_order_and_mild_resets(desktop: Desktop, outcomes: [Outcome]) {
  plans = desktop.plans
  events = desktop.events
  var running: [Int?; 2] = [none; 2], earliest_next = [0; 2], cut_short = Set<Int>()
  for event in events {
    match event {
      :started(engine, address) => {
        expect Int(address) >= earliest_next[Int(engine)] and plans[Int(address)].engine == engine
        running[Int(engine)] = Int(address)
        earliest_next[Int(engine)] = Int(address) + 1
      }
      :completed(engine, _) => running[Int(engine)] = none
      :engine_reset(engine) => if running[Int(engine)].take() is some(job) {
        expect hangs(plans[job]) or outcomes[job] == :failed(:overran)
      }
      :chip_reset => for index in 0..2 {
        job = running[index].take() else continue
        _ = cut_short.add(job)

        // Even a faulty job is replayed, if it was cut short before it could be found guilty.
        earliest_next[index] = job
      }
    }
  }

  var cures = List<Cure>()
  for job, outcome in outcomes {
    if outcome == :failed(:interrupted) { expect cut_short.has(job) }
    work = plans[job].work
    if work.fault is not none and outcome is not :failed(:input_lost(_)) { cures.push(work.cure) }
  }

  // If the job that a frozen engine won't start is withdrawn, the last reset may have helped for
  // all that the driver knows. So each shutting out can have it begin again from the mildest.
  shut_outs = desktop.launches.count(launch => launch.shut_out_at is not none)
  var engine_resets = cures.size + outcomes.count(outcome => outcome == :failed(:overran))
  var chip_resets = cures.count(cure => cure != :engine_reset)
  for job, plan in plans {
    if plan.work.fault != :misses_start or outcomes[job] != :failed(:shut_out) { continue }
    if plan.work.cure != :engine_reset { engine_resets += shut_outs }
    if plan.work.cure == :incurable { chip_resets += shut_outs }
  }

  expect events.count(event => event is :engine_reset(_)) <= engine_resets
  expect events.count(event => event is :chip_reset) <= chip_resets
}

// Every failure has a real cause, so a job without one has to finish.
fn expect_true_outcomes(desktop: Desktop, outcomes: [Outcome]) {
  plans = desktop.plans
  var starts = List.filled(plans.size, 0), completions = List.filled(plans.size, 0)
  for event in desktop.events {
    if event is :started(_, address) { starts[Int(address)] += 1 }
    if event is :completed(_, address) { completions[Int(address)] += 1 }
  }

  may_die = plans.any(plan => plan.work.cure == :incurable)
  for job, plan in plans {
    expect completions[job] == Int(outcomes[job] == :finished)
    :failed(loss) = outcomes[job] else continue
    launch = desktop.launches[desktop.owners[job]]
    match loss {
      :hung => expect hangs(plan) and starts[job] > 0
      :interrupted => expect plan.reads.any(input => plan.writes.has(input.buffer))
      :device_lost => expect may_die
      :overran =>
        expect starts[job] > 0 and (launch.time_limit is not none or launch.shut_out_at is not none)
      :shut_out => expect launch.shut_out_at is not none
      :input_lost(id) => {
        source = Int(id) - 1
        expect plan.reads.any(input => input.writer == source)
        expect outcomes[source] != :finished and starts[job] == 0
      }
    }
  }
}

// A buffer is spoiled exactly when the job that should have filled it has failed, for any reason.
fn expect_true_spoilers(contents: [Input], outcomes: [Outcome], spoilers: [JobId?]) {
  for buffer, spoiler in spoilers {
    if contents[buffer].writer is some(job) and outcomes[job] != :finished {
      expect spoiler == JobId(job + 1)
    } else {
      expect spoiler is none
    }
  }
}

fn Plan.names(self, buffer: Int) -> Bool {
  @writes.has(buffer) or @reads.any(input => input.buffer == buffer)
}

fn hangs(plan: Plan) -> Bool { plan.work.fault is some(:stalls_at(_) | :loops_at(_)) }
