// The invented processor's instructions, and their form as bytes. Each takes four:
//
//   byte 0     the opcode
//   byte 1     register a in the high four bits, and register b in the low four
//   bytes 2-3  a constant, low byte first
//
// An address counts instructions, not bytes. An instruction ignores the fields that it doesn't use.

must not panic

pub const instruction_bytes = 4
pub const register_count = 16

// A jump's constant has to be able to name every instruction.
pub const max_instructions = 1 << 16

pub type Address = u16
pub type Register = u8 where it < register_count

// What follows a mnemonic. An operand is register b plus the constant, and a target is the
// constant.
pub type Shape = bare | register_operand | target | register_target

// An opcode is its row's position. `cycles` leaves out cache misses and mispredicted branches.
pub table Op | mnemonic: Str | shape: Shape      | cycles: u8 {
  halt       | "halt"        | :bare             | 1
  nop        | "nop"         | :bare             | 1
  set        | "set"         | :register_operand | 1
  add        | "add"         | :register_operand | 1
  sub        | "sub"         | :register_operand | 1
  mul        | "mul"         | :register_operand | 3
  div        | "div"         | :register_operand | 24
  bit_and    | "and"         | :register_operand | 1
  bit_or     | "or"          | :register_operand | 1
  bit_xor    | "xor"         | :register_operand | 1
  shl        | "shl"         | :register_operand | 1
  shr        | "shr"         | :register_operand | 1
  load       | "load"        | :register_operand | 2
  store      | "store"       | :register_operand | 2
  jump       | "jump"        | :target           | 1
  jz         | "jz"          | :register_target  | 1
  jnz        | "jnz"         | :register_target  | 1
  lock       | "lock"        | :bare             | 1
  unlock     | "unlock"      | :bare             | 1
}

pub data Instruction { op: Op, a: Register = 0, b: Register = 0, constant: u16 = 0 }

pub fn Instruction.encode(self) -> [u8; instruction_bytes] {
  claim Instruction.decode(result) == self

  [u8(Int(@op)), @a * 16 + @b, u8(@constant % 256), u8(@constant / 256)]
}

// Returns none for an unknown opcode.
fn Instruction.decode(bytes: [u8]) -> Instruction? {
  require bytes.size == instruction_bytes

  Instruction {
    op: try Op.all.get(bytes[0]),
    a: bytes[1] / 16,
    b: bytes[1] % 16,
    constant: u16(bytes[2]) + u16(bytes[3]) * 256,
  }
}

pub type Program = List<Instruction> where 1 <= it.size <= max_instructions

pub type BadProgram = empty | too_long | cut_short | unknown_opcode(address: Int, opcode: u8)

pub BadProgram is Shown {
  fn text(self) -> LogLine {
    match self {
      :empty => "there are no instructions"
      :too_long => "there are more than {max_instructions} instructions"
      :cut_short => "the last instruction has fewer than {instruction_bytes} bytes"
      :unknown_opcode(address, opcode) => "unknown opcode {opcode} at address {address}"
    }
  }
}

pub fn program_of(take instructions: List<Instruction>) -> Program {
  if instructions.is_empty() { fail BadProgram.empty }
  if instructions.size > max_instructions { fail BadProgram.too_long }
  instructions
}

pub fn decode(bytes: [u8]) -> Program {
  if bytes.size % instruction_bytes != 0 { fail BadProgram.cut_short }

  var instructions = List<Instruction>()
  for address in 0..bytes.size / instruction_bytes {
    word = bytes[address * instruction_bytes..(address + 1) * instruction_bytes]
    instruction = Instruction.decode(word) else fail BadProgram.unknown_opcode(address, word[0])
    instructions.push(instruction)
  }

  program_of(instructions)
}

pub fn encode(program: Program) -> List<u8> {
  var bytes = List<u8>()
  for instruction in program { bytes.extend(instruction.encode()) }
  bytes
}
