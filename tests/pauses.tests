// The driver's own pauses mustn't get a sound job blamed, or let a faulty one off for long.

import random
import ../device { Accelerator, Engine }
import ../simulator { Lab, Simulator, Work }
import ../unhang { OffenceLimit, Outcome, Program }
import ./rig {
  Limits, Rig, all_failed, all_finished, drawn_patience, hang, resets, shut_out_after,
  usual_patience,
}

with Accelerator, Lab = Simulator.new()

// An accelerator whose clock runs on for this long in each recovery that resets one engine.
type SlowRecovery { length: Duration }

SlowRecovery is Accelerator {
  fn reset_engine(self, engine: Engine) -> Bool {
    Lab.advance(@length)
    Accelerator.reset_engine(engine)
  }

  forward read, write_packet, ring_doorbell, pause, resume, reset_chip
}

// An accelerator whose clock runs on for this long in every pause.
type SlowPause { length: Duration }

SlowPause is Accelerator {
  fn resume(self) {
    Lab.advance(@length)
    Accelerator.resume()
  }

  forward read, write_packet, ring_doorbell, pause, reset_engine, reset_chip
}

fn Rig.shut_out_slowly(edit self, program: Program, length: Duration) {
  with Accelerator = SlowPause { length } { expect @driver.shut_out(program) is none }
}

// A program with these is shut out at its first offence.
fn strict(time: Duration?) -> Limits {
  Limits { time, offences: OffenceLimit { count: 1, span: 10s } }
}

const stall = Work { length: 100, fault: :stalls_at(40) }

test "a long recovery from a game's hang doesn't use up the editor's time limit" {
  var rig = Rig(usual_patience, editor: strict(100ms))
  long = rig.submit(rig.editor, :copying, Work { length: 60_000 })
  guilty = rig.submit(rig.game, :drawing, stall)
  with Accelerator = SlowRecovery { length: 187ms } { rig.poll_steadily(1ms, 1s) }

  expect rig.notices(rig.game) == [(guilty, :failed(:hung))]
  expect rig.notices(rig.editor) == all_finished([long]) and Lab.now() == 247ms
  expect not rig.driver.is_shut_out(rig.editor)
}

test "a long call to shut a game out doesn't use up the editor's time limit" {
  var rig = Rig(usual_patience, editor: strict(100ms))
  long = rig.submit(rig.editor, :copying, Work { length: 90_000 })
  queued = List.filled_by(10, _ => rig.submit(rig.game, :copying, Work { length: 100 }))
  rig.poll_steadily(1ms, 30ms)
  rig.shut_out_slowly(rig.game, 178ms)
  rig.poll_steadily(1ms, 1s)

  expect rig.notices(rig.game) == all_failed(queued, :shut_out)
  expect rig.notices(rig.editor) == all_finished([long]) and Lab.now() == 268ms
  expect resets(Lab.take_events()) == [] and not rig.driver.is_shut_out(rig.editor)
}

test "a job that's too long still overruns after a long recovery" {
  var rig = Rig(usual_patience, editor: strict(100ms))
  endless = rig.submit(rig.editor, :copying, Work { length: 5_000_000 })
  rig.submit(rig.game, :drawing, stall)
  with Accelerator = SlowRecovery { length: 187ms } { rig.poll_steadily(1ms, 286ms) }
  expect rig.notices(rig.editor) == []

  rig.poll_steadily(1ms, 338ms)
  expect rig.notices(rig.editor) == [(endless, :failed(:overran))]
  expect rig.driver.is_shut_out(rig.editor)
}

test "an offence ages during a long recovery" {
  var rig = Rig(usual_patience, game: shut_out_after(count: 2, span: 100ms))
  jobs = List.filled_by(3, _ => rig.submit(rig.game, :drawing, stall))
  expect rig.poll_steadily(1ms, 21ms).is_empty()
  first = with Accelerator = SlowRecovery { length: 187ms } { rig.poll_next(1ms) }
  expect first?.shut_out == [] and Lab.now() == 22ms + 187ms

  expect rig.poll_steadily(1ms, 230ms).is_empty()
  expect rig.poll_next(1ms)?.shut_out == []
  expect rig.poll_steadily(1ms, 252ms).is_empty()
  expect rig.poll_next(1ms)?.shut_out == [rig.game]
  expect rig.notices(rig.game) == all_failed(jobs, :hung)
}

test "with no long recovery, the same offence still counts at the next" {
  var rig = Rig(usual_patience, game: shut_out_after(count: 2, span: 100ms))
  jobs = List.filled_by(3, _ => rig.submit(rig.game, :drawing, stall))
  expect rig.poll_steadily(1ms, 1s).map(recovery => recovery.shut_out) == [[], [rig.game]]
  expect Lab.now() == 44ms
  expect rig.notices(rig.game) == all_failed(jobs[..2], :hung) + all_failed(jobs[2..], :shut_out)
}

test "the pauses of ordinary looks count toward a time limit" {
  var rig = Rig(usual_patience, editor: Limits { time: 100ms })
  (length, last_poll, outcome) =
    each((5ms, 123ms, Outcome.failed(:overran)), (0s, 95ms, Outcome.finished))

  long = rig.submit(rig.editor, :copying, Work { length: 95_000 })
  with Accelerator = SlowPause { length } { rig.poll_steadily(1ms, 1s) }
  expect rig.notices(rig.editor) == [(long, outcome)] and Lab.now() == last_poll + length
}

test "shutting a program out after every second poll holds off finding a hang" {
  var rig = Rig(usual_patience)
  guilty = rig.submit(rig.game, :drawing, stall)
  for time in 1..=199 by 2 {
    expect rig.poll_steadily(1ms, time * 1ms).is_empty()
    intruder = rig.driver.open_program()
    withdrawn = rig.submit(intruder, :drawing)
    expect rig.driver.shut_out(intruder) is none
    expect rig.notices(intruder) == [(withdrawn, :failed(:shut_out))]
  }

  expect rig.poll_steadily(1ms, 1s).size == 1 and Lab.now() == 222ms
  expect rig.notices(rig.game) == [(guilty, :failed(:hung))]
}

// The desktop reads the clock, shuts the game out, and then polls with that reading.
fn Rig.quit_game_before_poll(edit self, time: Duration) {
  expect @poll_steadily(1ms, time - 1ms).is_empty()
  Lab.advance(1ms)
  reading = Lab.now()
  @shut_out_slowly(@game, 15ms)
  expect @driver.poll(reading) is none
}

test "a reading from before a forced quit doesn't get a slow job called hung" {
  var rig = Rig(usual_patience)
  slow = rig.submit(rig.editor, :drawing, Work { length: 20, pace: 5ms })
  rig.submit(rig.game, :drawing)
  rig.quit_game_before_poll(each(1..=60) * 1ms)

  expect rig.poll_steadily(1ms, 1s).is_empty() and resets(Lab.take_events()) == []
  expect rig.notices(rig.editor) == all_finished([slow]) and Lab.now() == 115ms
}

test "a stall is still found after a reading from before a forced quit" {
  var rig = Rig(usual_patience)
  stalled = rig.submit(rig.editor, :drawing, Work { length: 20, pace: 5ms, fault: :stalls_at(0) })
  rig.submit(rig.game, :drawing)
  rig.quit_game_before_poll(12ms)
  rig.poll_steadily(1ms, 57ms)
  expect rig.notices(rig.editor) == [(stalled, :failed(:hung))]
}

// When an event loop reads the clock for a poll. It may choose afresh for each one.
type Habit = after_last_poll | before_events | just_before_poll | any_of_those

// An event loop with steady polls, whose pauses have random lengths. The editor's job is on
// `engine`, a game hangs the other one, and programs that queue behind the editor are shut out.
data Desktop {
  rig: Rig,
  rng: random.Rng,
  engine: Engine,
  interval: Duration,
  habit: Habit,
  intruders: Int,
  paused: Duration = 0s,
  put_off: Duration = 0s,  // How far the pauses so far may have put off a deadline.
}

fn Desktop.new(edit rng: random.Rng, work: Work, time_limit: Duration? = none) -> Desktop {
  var rig = Rig(drawn_patience, editor: strict(time_limit))
  engine = Engine.all[rng.below(2)]
  rig.submit(rig.editor, engine, work)
  for _ in 0..rng.below(5) { rig.submit(rig.game, engine.other(), hang) }
  interval = (40 + rng.below(161)) * 1us
  intruders = [0, 1, 8][rng.below(3)]
  habit = Habit.all[rng.below(4)]
  Desktop { rig, rng: random.new(u32(rng.below(1 << 32))), engine, interval, habit, intruders }
}

// How long the engines have been running.
fn Desktop.running_time(self) -> Duration { Lab.now() - @paused }

fn Desktop.pause_length(edit self) -> Duration { @rng.below([10, 1000, 8000][@rng.below(3)]) * 1us }

fn Desktop.shut_out(edit self, program: Program) {
  start = Lab.now()
  @rig.shut_out_slowly(program, @pause_length())
  @paused += Lab.now() - start
  @put_off += Lab.now() - start + 2 * drawn_patience
}

// Waits for the next poll, perhaps shutting a program out on the way.
fn Desktop.turn(edit self) {
  first_part = @rng.below(@interval.micros() + 1) * 1us
  last_return = Lab.now()
  Lab.advance(first_part)
  if @intruders > 0 and @rng.below(8) == 0 {
    @intruders -= 1
    intruder = @rig.driver.open_program()
    @rig.submit(intruder, @engine)
    @shut_out(intruder)
  }

  Lab.advance(@interval - first_part)
  start = Lab.now()
  readings = [last_return, last_return + first_part, start]
  reading = readings[if @habit == :any_of_those { @rng.below(3) } else { Int(@habit) }]
  length = @pause_length()
  recovery = with Accelerator = SlowRecovery { length } { @rig.driver.poll(reading) }
  @paused += Lab.now() - start
  if recovery is not none { @put_off += Lab.now() - start + @interval }
}

// Returns how the editor's job ended, which it has to by the deadline as that's put off.
fn Desktop.run(edit self, deadline: Duration) -> Outcome {
  loop {
    @turn()
    expect Lab.now() <= deadline + @put_off
    if @rig.driver.next_notice(@rig.editor) is some(notice) { return notice.outcome }
  }
}

test "a job gets its whole time limit, and little more, whatever the pauses" (seed: u32) {
  set_time_limit(120s)
  var rng = random.new(seed)
  for _ in 0..10 {
    with Accelerator, Lab = Simulator.new() {
      limit = (1 + rng.below(10_000)) * 1us
      fits = rng.below(2) == 0
      work = Work { length: if fits { limit.micros() } else { 999_999 } }
      var desktop = Desktop.new(edit rng, work, limit)
      expect desktop.run(limit + 5 * drawn_patience)
        == if fits { :finished } else { :failed(:overran) }
      expect desktop.running_time() >= limit
      expect desktop.rig.driver.is_shut_out(desktop.rig.editor) == not fits
    }
  }
}

test "a job gets its whole last patience, and little more, whatever the pauses" (seed: u32) {
  set_time_limit(120s)
  var rng = random.new(seed)
  for _ in 0..10 {
    with Accelerator, Lab = Simulator.new() {
      delay = (1 + rng.below(5000)) * 1us
      fits = rng.below(2) == 0
      work = Work { length: if fits { (delay + drawn_patience).micros() } else { 999_999 } }
      var desktop = Desktop.new(edit rng, work)
      while desktop.running_time() < delay { desktop.turn() }

      (called, had_run) = (Lab.now(), desktop.running_time())
      desktop.put_off = 0s
      desktop.shut_out(desktop.rig.editor)
      expect desktop.run(called + 5 * drawn_patience)
        == if fits { :finished } else { :failed(:overran) }
      expect fits or desktop.running_time() >= had_run + drawn_patience
    }
  }
}

test "a slow job is left alone, and a stall is found, whatever the pauses" (seed: u32) {
  set_time_limit(120s)
  var rng = random.new(seed)
  for _ in 0..10 {
    with Accelerator, Lab = Simulator.new() {
      var work = Work { length: 8, pace: drawn_patience }
      stalls_at = rng.below(2 * work.length)
      if stalls_at < work.length { work.fault = :stalls_at(stalls_at) }
      var desktop = Desktop.new(edit rng, work)
      stops = min(stalls_at, work.length) * drawn_patience
      outcome = desktop.run(stops + 3 * drawn_patience + 5 * desktop.interval)
      expect outcome == if work.fault is none { :finished } else { :failed(:hung) }
      expect desktop.running_time() >= stops
      expect resets(Lab.take_events()).has(:engine_reset(desktop.engine)) == (outcome != :finished)
    }
  }
}
