// Converts between instructions and assembly text, whose lines look like this:
//
//   again: load r1, r2+8   ; a comment

must only panic explicitly

import ./isa { Instruction, Op, Register }

pub table Problem     | message: LogLine {
  unknown_mnemonic    | "unknown instruction"
  wrong_operand_count | "wrong number of operands"
  bad_register        | "expected a register from r0 to r15"
  bad_constant        | "expected a number from 0 to 65535"
  bad_label           | "a label is a letter, and then letters, digits or underscores"
  repeated_label      | "this label is already defined"
  unknown_label       | "unknown label"
}

pub data SyntaxError { line_number: Int, problem: Problem }

pub SyntaxError is Shown {
  fn text(self) -> LogLine { "line {@line_number}: {@problem.message}" }
}

type Statement { line_number: Int, text: Str }

// Each label's address. One that comes after the last instruction has the program's size.
pub type Labels = Map<Text, Int>

pub data Labeled { program: isa.Program, labels: Labels }

pub fn assemble(source: Str) -> Labeled {
  // `lines` doesn't end a line at a carriage return by itself.
  with_line_feeds = source.replace("\r\n", "\n").replace("\r", "\n")
  var labels = Labels(), statements = List<Statement>()
  for index, line in with_line_feeds.lines() {
    line_number = index + 1
    (label, text) = split_line(line)
    if label is some(name) {
      if not is_label(name) { fail SyntaxError { line_number, problem: :bad_label } }
      if labels.has(name) { fail SyntaxError { line_number, problem: :repeated_label } }
      labels[name] = statements.size
    }

    if not text.is_empty() { statements.push(Statement { line_number, text }) }
  }

  program = isa.program_of(statements.map(statement => {
    parse_instruction(statement.text, labels) catch problem {
      fail SyntaxError { line_number: statement.line_number, problem }
    }
  }))

  Labeled { program, labels }
}

// Returns a line's label and its instruction, without its comment.
fn split_line(line: Str) -> (Str?, Str) {
  (code, _) = line.cut(';')
  match code.cut(':') {
    (label, some(text)) => (label.trim(), text.trim())
    (text, none) => (none, text.trim())
  }
}

fn is_label(text: Str) -> Bool {
  text.get(0) is some(first)
    and first.is_letter()
    and text.bytes.all(byte => byte.is_letter() or byte.is_digit() or byte == '_')
}

fn parse_instruction(text: Str, labels: Labels) -> Instruction {
  mnemonic = text.words().first() else panic("a statement isn't blank")
  op = Op.all.first_where(known => known.mnemonic == mnemonic) else fail Problem.unknown_mnemonic
  operands = text.trim_prefix(mnemonic).split(',').map(operand => operand.trim())
  match (op.shape, operands[..]) {
    (:bare, [""]) => Instruction { op }
    (:register_operand, [a, operand]) => {
      (b, constant) = parse_operand(operand)
      Instruction { op, a: parse_register(a), b, constant }
    }
    (:target, [target]) if target != "" => Instruction {
      op,
      constant: parse_target(target, labels),
    }
    (:register_target, [a, target]) => {
      Instruction { op, a: parse_register(a), constant: parse_target(target, labels) }
    }
    else => fail Problem.wrong_operand_count
  }
}

// Reads "r2", "8" or "r2+8". A constant by itself is added to r0, which is always zero.
fn parse_operand(text: Str) -> (Register, u16) {
  if not text.starts_with("r") { return (0, parse_constant(text)) }
  (register, some(offset)) = text.cut('+') else return (parse_register(text), 0)
  (parse_register(register.trim()), parse_constant(offset.trim()))
}

fn parse_register(text: Str) -> Register {
  number = text.strip_prefix("r")?.parse_digits(10) else fail Problem.bad_register
  Register.of(number) else fail Problem.bad_register
}

fn parse_constant(text: Str) -> u16 {
  (digits, radix) = if text.strip_prefix("0x") is some(hex) { (hex, 16) } else { (text, 10) }
  number = digits.parse_digits(radix) else fail Problem.bad_constant
  u16.of(number) else fail Problem.bad_constant
}

fn parse_target(text: Str, labels: Labels) -> isa.Address {
  if not is_label(text) { return parse_constant(text) }
  address = labels.get(text) else fail Problem.unknown_label
  u16.of(address) else fail Problem.bad_constant
}

pub fn disassemble(instruction: Instruction) -> Text {
  Instruction { op, a, b, constant } = instruction
  match op.shape {
    :bare => op.mnemonic
    :target => "{op.mnemonic} {constant}"
    :register_operand if b != 0 and constant != 0 => "{op.mnemonic} r{a}, r{b}+{constant}"
    :register_operand if b != 0 => "{op.mnemonic} r{a}, r{b}"
    :register_operand | :register_target => "{op.mnemonic} r{a}, {constant}"
  }
}
