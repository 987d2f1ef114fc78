// Programs, settings and profiles that several modules' tests share.

import random
import ./counter { Method, Reading, Sampling }
import ./events { Event, Step }
import ./isa { Instruction, Op, Program }
import ./session { Plan }
import ./truth { Truth }

// Jumps stay near the code and there are few registers, so many of these loop, and some fault.
pub fn program_from(seed: Int) -> Program {
  var rng = random.new(seed)
  size = rng.between(1, 24)
  List.filled_by(size, _ => {
    op = Op.all[rng.below(Op.all.size)]
    constant = if op.shape is :register_operand { 8 * rng.below(300) } else { rng.below(size + 1) }
    Instruction { op, a: u8(rng.below(4)), b: u8(rng.below(4)), constant: u16(constant) }
  })
}

// These suit a run of a thousand instructions or so, which then has many overflows and turns.
pub type Small = Int where 1 <= it <= 60
pub type Delay = u32 where it <= 6

pub type Limit = Int where 0 <= it <= 1500
pub type EventCount = Int where 1 <= it <= 7

// Returns this many different events, in a random order.
pub fn events_from(seed: Int, count: EventCount) -> List<Event> {
  var rng = random.new(seed)
  rng.sample(Event.all, count)
}

// The settings for a whole run of a program.
pub data Scene {
  seed: Int,
  events: EventCount,
  slice: Small,
  period: Small,
  skid: Delay,
  jitter: Delay,
  method: Method,
  limit: Limit,
}

pub fn Scene.plan(self) -> Plan {
  Plan {
    kind: :every_trial(2),
    events: events_from(@seed, @events),
    slice_cycles: @slice,
    sampling: Sampling {
      method: @method,
      period: @period,
      skid: @skid,
      jitter: @jitter,
      seed: @seed,
    },
    limit: @limit,
  }
}

// Makes a truth and a reading of misses from what each address caused, and its samples.
pub fn misses_from(rows: [(Int, Int)]) -> (Truth, Reading) {
  var truth = Truth(rows.size), reading = Reading {}
  for at, (caused, samples) in rows {
    miss = Step { address: u16(at), counts: [42, 1, 1, 0, 1, 0, 0], is_locked: false }
    truth.record(List.filled(caused, miss))
    if samples > 0 { reading.samples[u16(at)] = samples }
  }

  (truth, reading)
}
