// The processor. It knows nothing of counters, so watching a program can't change what it does.

must not panic

import ./events { Event, Step, event_count }
import ./isa { Address, Program }
import ./machine { Machine }

const memory_words = 1 << 16
const cache_lines = 64
const words_per_line = 16
const predictor_slots = 256

const miss_cycles = 40
const mispredict_cycles = 12

// An instruction that faults doesn't complete, so it causes no events.
pub type Stop = halted | divided_by_zero(Address) | left_program(address: Int)

// `model` is the machine that README.md describes, and the rest never differs from it.
pub type Cpu {
  next_address: Size = 0,
  registers: [u32; isa.register_count] = [0; isa.register_count],
  is_locked: Bool = false,
  memory: Box<[u32; memory_words]> = Box.of([u32(0); memory_words]),
  cache: Cache = Cache {},
  predictor: Predictor = Predictor {},
  pub readonly model: ProofOnly<Machine> = proof_only(machine.at_start()),
}
  claim if @model.stop is none {
    @next_address == @model.next
      and @registers == @model.registers
      and @memory.value == @model.memory
      and @cache.lines == @model.lines
      and @predictor.strengths == @model.strengths
      and @is_locked == @model.is_locked
  }

pub fn Cpu.new() -> Cpu {
  claim result.model == machine.at_start()

  Cpu {}
}

// Runs up to `budget` instructions, and adds a step for each. Returns none if there's more to run.
pub fn Cpu.run(edit self, program: Program, budget: Size, edit steps: List<Step>) -> Stop? {
  proved require @model.stop is none

  claim @model == (old @model).after(program, budget) and result == @model.stop
  claim (old steps).is_prefix_of(steps)
    and @model.steps == old @model.steps + steps[old steps.size..]

  for ran in 0..budget {
    invariant @model == (old @model).after(program, ran) and @model.stop is none
    invariant (old steps).is_prefix_of(steps)
      and @model.steps == old @model.steps + steps[old steps.size..]

    if @step(program, edit steps) is some(stop) { return stop }
  }

  none
}

inline fn Cpu.step(edit self, program: Program, edit steps: List<Step>) -> Stop? {
  proved require @model.stop is none

  claim @model == (old @model).advanced(program) and result == @model.stop
  claim (old steps).is_prefix_of(steps)
    and @model.steps == old @model.steps + steps[old steps.size..]

  @model = proof_only(@model.advanced(program))
  instruction = program.get(@next_address) else return :left_program(@next_address)
  address = Address(@next_address)
  value = @registers[instruction.a]
  operand = @registers[instruction.b] +% u32(instruction.constant)
  word = u16.wrap(operand)
  @next_address += 1

  var new_value = value, counts = [u8(0); event_count]
  var missed = false, mispredicted = false
  match instruction.op {
    :halt | :nop => {}
    :set => new_value = operand
    :add => new_value = value +% operand
    :sub => new_value = value -% operand
    :mul => new_value = value *% operand
    :div if operand == 0 => return :divided_by_zero(address)
    :div => new_value = value / operand
    :bit_and => new_value = value & operand
    :bit_or => new_value = value | operand
    :bit_xor => new_value = value ^ operand
    :shl => new_value = value <<% (operand % 32)
    :shr => new_value = value >> (operand % 32)
    :load => {
      counts[Int(Event.loads)] = 1
      missed = @cache.misses(word)
      new_value = @memory[word]
    }
    :store => {
      counts[Int(Event.stores)] = 1
      missed = @cache.misses(word)
      @memory[word] = value
    }
    :jump => {
      counts[Int(Event.branches)] = 1
      @next_address = instruction.constant
    }
    :jz | :jnz => {
      counts[Int(Event.branches)] = 1
      is_taken = (value == 0) == (instruction.op is :jz)
      mispredicted = @predictor.mispredicts(address, is_taken)
      if is_taken { @next_address = instruction.constant }
    }
    :lock => @is_locked = true
    :unlock => @is_locked = false
  }

  if instruction.a != 0 { @registers[instruction.a] = new_value }

  stall: u8 = if missed { miss_cycles } else if mispredicted { mispredict_cycles } else { 0 }
  counts[Int(Event.cycles)] = instruction.op.cycles + stall
  counts[Int(Event.instructions)] = 1
  counts[Int(Event.misses)] = u8(missed)
  counts[Int(Event.mispredicts)] = u8(mispredicted)
  steps.push(Step { address, counts, is_locked: @is_locked })
  if instruction.op is :halt { :halted } else { none }
}

// A direct-mapped cache. It only decides what misses, and the data stays in memory.
type Cache { lines: [u16?; cache_lines] = [none; cache_lines] }

// Brings the word's line in, and returns whether it had to.
fn Cache.misses(edit self, word: u16) -> Bool {
  line = word / words_per_line
  replace(edit @lines[line % cache_lines], line) != line
}

// Two-bit saturating counters, chosen by a branch's address. At 2 or 3, one predicts "taken".
type Predictor { strengths: [u8; predictor_slots] = [1; predictor_slots] }
  claim every strength in @strengths { strength <= 3 }

// Learns from a branch's outcome, and returns whether that was a surprise.
fn Predictor.mispredicts(edit self, address: Address, is_taken: Bool) -> Bool {
  edit strength = @strengths[address % predictor_slots]
  predicted_taken = strength >= 2
  if is_taken and strength < 3 { strength += 1 }
  if not is_taken and strength > 0 { strength -= 1 }
  predicted_taken != is_taken
}
