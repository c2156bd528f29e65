// A simulated accelerator, whose jobs can be slow or can hang. It panics if the driver breaks one
// of the data sheet's rules.
//
//     with Accelerator, Lab = Simulator.new() { … }

pub module

import ./device { Accelerator, Address, Engine, Packet, Position, Register, Sequence, Slot }

// The controls that a real accelerator wouldn't have.
pub port Lab {
  // Puts a job's commands in the accelerator's memory.
  load(work: Work) -> Address

  // Lets time pass, in ticks of a microsecond.
  advance(time: Duration)
  now() readonly -> Duration

  // Returns what has happened since the last call.
  take_events() -> List<Event>
}

// What a job's commands do: `length` of them run in turn, and each takes `pace`, or at least a
// tick. If a fault strikes, `cure` is the least that frees the engine.
pub data Work {
  length: Position = 1,
  pace: Duration = 1us,
  fault: Fault? = none,
  cure: Cure = :engine_reset,
}

pub type Fault =
  | stalls_at(Position)
  | loops_at(Position)  // It goes back to its first command each time that it gets there.
  | misses_start        // The engine freezes just before the job, once. The job itself is sound.

// An engine with a faulty job refuses a smaller reset. A frozen one acknowledges it, in vain.
pub type Cure = engine_reset | chip_reset | incurable

pub type Event =
  | started(Engine, Address)
  | completed(Engine, Address)
  | engine_reset(Engine)
  | chip_reset

pub type Simulator {
  access_time: Duration,
  now: Duration = 0s,
  is_paused: Bool = false,
  units: [Unit; 2] = [Unit {}; 2],
  memory: List<Work> = [],
  events: List<Event> = [],
}

// One engine.
type Unit {
  ring: [u64; device.ring_size] = [0; device.ring_size],
  doorbell: Sequence = 0,
  completed: Sequence = 0,
  wait: Sequence? = none,
  run: Run? = none,
  frozen_until: Cure? = none,
}

type Run { address: Address, work: Work, position: Position = 0, spent: Duration = 0s }

// `access_time` passes before each of the driver's calls, so that the engines can race with it.
pub fn Simulator.new(access_time: Duration = 0s) -> Simulator { Simulator { access_time } }

pub Simulator is Lab {
  fn load(edit self, work: Work) -> Address {
    @memory.push(work)
    Address(@memory.size - 1)
  }

  fn advance(edit self, time: Duration) { @pass(time) }
  fn now(self) -> Duration { @now }
  fn take_events(edit self) -> List<Event> { replace(edit @events, []) }
}

pub Simulator is Accelerator {
  fn read(edit self, engine: Engine, register: Register) -> u32 {
    @pass(@access_time)
    unit = @units[Int(engine)]
    match register {
      :completed => u32(unit.completed)
      :position => device.position_bits(unit.run?.position)
      :wait => device.wait_bits(unit.wait)
    }
  }

  fn write_packet(edit self, engine: Engine, slot: Slot, bits: u64) {
    @pass(@access_time)
    edit unit = @units[Int(engine)]
    is_queued = (slot - unit.completed.plus(1).slot()).floor_mod(device.ring_size) < unit.queued()
    is_same_job = Packet.from_bits(bits).commands == Packet.from_bits(unit.ring[slot]).commands
    if is_queued and not is_same_job and not @is_paused { panic("a queued job was overwritten") }
    unit.ring[slot] = bits
  }

  fn ring_doorbell(edit self, engine: Engine, last: Sequence) {
    @pass(@access_time)
    edit unit = @units[Int(engine)]
    queued = last.since(unit.completed)
    if queued > device.ring_size { panic("the doorbell is outside the ring") }
    if queued < unit.queued() and not @is_paused { panic("the doorbell moved back, unpaused") }
    if queued == 0 and unit.run is not none { panic("a running job was withdrawn") }
    unit.doorbell = last
  }

  fn pause(edit self) {
    @pass(@access_time)
    @is_paused = true
  }

  fn resume(edit self) {
    @pass(@access_time)
    @is_paused = false
  }

  fn reset_engine(edit self, engine: Engine) -> Bool {
    @reset([engine], :engine_reset, :engine_reset(engine))
  }

  fn reset_chip(edit self) -> Bool { @reset(Engine.all, :chip_reset, :chip_reset) }
}

fn Simulator.reset(edit self, engines: [Engine], strength: Cure, event: Event) -> Bool {
  @pass(@access_time)
  if not @is_paused { panic("a reset needs the engines to be paused") }
  if engines.any(engine => @units[Int(engine)].refuses(strength)) { return false }
  for engine in engines {
    edit unit = @units[Int(engine)]
    stays_frozen = unit.frozen_until is some(cure) and Int(cure) > Int(strength)
    unit = Unit { frozen_until: if stays_frozen { unit.frozen_until } else { none } }
  }

  @events.push(event)
  true
}

fn Simulator.pass(edit self, time: Duration) {
  for _ in 0..time.micros() {
    @now += 1us
    if @is_paused { continue }
    for engine in Engine.all { @tick(engine) }
  }
}

fn Simulator.tick(edit self, engine: Engine) {
  @start_next(engine)
  edit unit = @units[Int(engine)]
  edit run = unit.run else return
  if not run.step() { return }
  @events.push(:completed(engine, run.address))
  unit.run = none
  unit.completed = unit.completed.plus(1)
}

fn Simulator.start_next(edit self, engine: Engine) {
  other_completed = @units[Int(engine.other())].completed
  edit unit = @units[Int(engine)]
  if unit.run is not none or unit.frozen_until is not none { return }
  if unit.queued() == 0 {
    unit.wait = none
    return
  }

  packet = Packet.from_bits(unit.ring[unit.completed.plus(1).slot()])
  if packet.wait is some(target) and not other_completed.has_reached(target) {
    unit.wait = target
    return
  }

  edit work = @memory.get(Int(packet.commands)) else panic("no work was loaded at that address")
  if work.fault == :misses_start {
    // The wait register keeps its value, so the engine may still seem to be waiting.
    work.fault = none
    unit.frozen_until = work.cure
    return
  }

  unit.wait = none
  unit.run = Run { address: packet.commands, work }
  @events.push(:started(engine, packet.commands))
}

fn Unit.queued(self) -> Size { @doorbell.since(@completed) }

fn Unit.refuses(self, strength: Cure) -> Bool {
  @run is some(run) and run.work.fault is not none and Int(run.work.cure) > Int(strength)
}

// Runs for a tick, and returns whether the job is complete.
fn Run.step(edit self) -> Bool {
  if @position == @work.length { return true }
  if @work.fault == :stalls_at(@position) { return false }
  @spent += 1us
  if @spent < @work.pace { return false }
  @spent = 0s
  @position = if @work.fault == :loops_at(@position) { 0 } else { @position + 1 }
  @position == @work.length
}
