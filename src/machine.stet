// The processor as README.md describes it, for claims to use. None of this is built. It keeps its
// own copy of every size and cost, so that a slip in cpu.stet or isa.stet can't change both.

import ./cpu { Stop }
import ./events { Step }
import ./isa { Instruction, Op }

pub spec data Machine {
  next: Size,
  registers: [u32; 16],
  memory: [u32; 65_536],
  lines: [u16?; 64],
  strengths: [u8; 256],
  is_locked: Bool,
  steps: List<Step>,  // All that it has run.
  stop: Stop?,
}

pub spec fn at_start() -> Machine {
  Machine {
    next: 0,
    registers: [0; 16],
    memory: [0; 65_536],
    lines: [none; 64],
    strengths: [1; 256],
    is_locked: false,
    steps: [],
    stop: none,
  }
}

// Returns the machine once it has run this many more instructions, or has stopped.
pub spec fn Machine.after(self, program: [Instruction], count: Int) -> Machine {
  if count <= 0 { return self }
  before = @after(program, count - 1)
  if before.stop is none { before.advanced(program) } else { before }
}

pub spec fn Machine.advanced(self, program: [Instruction]) -> Machine {
  opaque

  address = u16.of(@next) else return @stopped_outside()
  Instruction { op, a, b, constant } = program.get(address) else return @stopped_outside()
  value = @registers[a]
  x = @registers[b] +% u32(constant)
  if op is :div and x == 0 { return Machine { ..self, stop: :divided_by_zero(address) } }

  word = u16(x % 65_536)
  line = word / 16
  uses_memory = op is :load | :store
  misses = uses_memory and @lines[line % 64] != line

  is_conditional = op is :jz | :jnz
  jumps = op is :jump or (op is :jz and value == 0) or (op is :jnz and value != 0)
  strength = @strengths[address % 256]
  mispredicts = is_conditional and jumps != (strength >= 2)

  var next = self
  next.next = if jumps { constant } else { address + 1 }
  if a != 0 { next.registers[a] = result_of(op, value, x, @memory[word]) }
  if op is :store { next.memory[word] = value }
  if uses_memory { next.lines[line % 64] = line }
  if is_conditional {
    next.strengths[address % 256] =
      u8(if jumps { min(strength + 1, 3) } else { max(strength - 1, 0) })
  }

  next.is_locked = op is :lock or (@is_locked and op is not :unlock)
  next.steps = @steps
    + [Step { address, counts: events_of(op, misses, mispredicts), is_locked: next.is_locked }]
  if op is :halt { next.stop = :halted }
  next
}

spec fn Machine.stopped_outside(self) -> Machine { Machine { ..self, stop: :left_program(@next) } }

// Returns what register a holds afterward.
spec fn result_of(op: Op, value: u32, x: u32, loaded: u32) -> u32 {
  match op {
    :set => x
    :add => value +% x
    :sub => value -% x
    :mul => value *% x
    :div if x > 0 => value / x
    :bit_and => value & x
    :bit_or => value | x
    :bit_xor => value ^ x
    :shl => value <<% (x % 32)
    :shr => value >> (x % 32)
    :load => loaded
    else => value
  }
}

spec fn events_of(op: Op, misses: Bool, mispredicts: Bool) -> [u8; 7] {
  cycles = match op {
    :mul => 3
    :div => 24
    :load | :store => 2
    else => 1
  }

  [
    u8(cycles + 40 * Int(misses) + 12 * Int(mispredicts)),
    1,
    u8(op is :load),
    u8(op is :store),
    u8(misses),
    u8(op is :jump | :jz | :jnz),
    u8(mispredicts),
  ]
}

pub proof fn stays_stopped(start: Machine, program: [Instruction], count: Int, later: Int) {
  require count <= later and start.after(program, count).stop is not none
  decreases later - count
  claim start.after(program, later) == start.after(program, count)

  if count < later { stays_stopped(start, program, count, later - 1) }
}

pub proof fn runs_on(start: Machine, program: [Instruction], count: Int, more: Int) {
  require count >= 0, more >= 0
  claim start.after(program, count).after(program, more) == start.after(program, count + more)

  if more > 0 { runs_on(start, program, count, more - 1) }
}

// Each instruction leaves one step, unless it faults.
pub proof fn one_step_each(program: [Instruction], count: Int) {
  require count >= 0

  spec reached = at_start().after(program, count)
  claim if reached.stop is none { reached.steps.size == count }
  claim reached.steps.size <= count
  claim if reached.stop is not none { reached == at_start().after(program, reached.steps.size + 1) }

  if count > 0 { one_step_each(program, count - 1) }
}

pub proof fn steps_are_possible(program: [Instruction], count: Int) {
  claim every step in at_start().after(program, count).steps { step.is_possible() }

  if count > 0 { steps_are_possible(program, count - 1) }
}
