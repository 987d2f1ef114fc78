// Generated programs and settings, for the tests that read a printed report.

import random
import ./counter { Method, Sampling }
import ./events { Event }
import ./isa { Instruction, Op, Program }
import ./session { Plan }

// Jumps stay near the code and there are few registers, so many of these loop, and some fault.
pub fn program_from(seed: Int) -> Program {
  var rng = random.new(seed)
  size = rng.between(1, 24)
  List.filled_by(size, _ => {
    op = Op.all[rng.below(Op.all.size)]
    constant = if op.shape is :register_operand { 8 * rng.below(300) } else { rng.below(size + 1) }
    Instruction { op, a: u8(rng.below(4)), b: u8(rng.below(4)), constant: u16(constant) }
  })
}

pub type Small = Int where 1 <= it <= 60
pub type Delay = u32 where it <= 6
pub type Limit = Int where 0 <= it <= 1500
pub type EventCount = Int where 1 <= it <= 7

pub data Scene {
  seed: Int,
  events: EventCount,
  slice: Small,
  period: Small,
  skid: Delay,
  jitter: Delay,
  method: Method,
  limit: Limit,
}

pub fn Scene.plan(self) -> Plan {
  var rng = random.new(@seed)
  Plan {
    events: rng.sample(Event.all, @events),
    slice_cycles: @slice,
    sampling: Sampling { period: @period, skid: @skid, jitter: @jitter, seed: @seed },
    trials: 2,
    limit: @limit,
  }
}

// Returns the lines of the table with this heading, with a single space between columns.
pub fn table_in(report: Str, heading: Str) -> List<Text> {
  section = report.split_text("\n\n").first_where(part => part.starts_with("{heading} "))
  (section else "").lines().map(line => line.words().list().join(" "))
}
