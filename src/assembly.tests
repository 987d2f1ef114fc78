test "labels, comments and each form of operand" {
  source = """
    ; a comment: with a colon
    top:  set r1, 0x10   ; sixteen

    next_1:
      load\tr2, r1 + 8
      add r15,r2
      jz r2, end
      jump next_1
    end: halt
    """
  expect assemble(source).program == [
    Instruction { op: :set, a: 1, constant: 16 },
    Instruction { op: :load, a: 2, b: 1, constant: 8 },
    Instruction { op: :add, a: 15, b: 2 },
    Instruction { op: :jz, a: 2, constant: 5 },
    Instruction { op: :jump, constant: 1 },
    Instruction { op: :halt },
  ]
}

test "a disassembly reads back with every field that's used" (instruction: Instruction) {
  Instruction { op, a, constant, .. } = instruction
  used = match op.shape {
    :bare => Instruction { op }
    :target => Instruction { op, constant }
    :register_target => Instruction { op, a, constant }
    :register_operand => instruction
  }

  expect assemble(disassemble(instruction)).program == [used]
}

fn problem_with(line: Str) -> Problem? {
  _ = assemble("top: nop\n{line}") catch SyntaxError(e) { return e.problem }
  none
}

test problem_with {
  "frob r1, 2"    => :unknown_mnemonic
  "halt r1"       => :wrong_operand_count
  "add r1"        => :wrong_operand_count
  "jump"          => :wrong_operand_count
  "add r16, 1"    => :bad_register
  "add 1, 1"      => :bad_register
  "add r1, 65535" => none
  "add r1, 65536" => :bad_constant
  "add r1, -1"    => :bad_constant
  "add r1, r2+"   => :bad_constant
  "9lives: nop"   => :bad_label
  "top: nop"      => :repeated_label
  "jump nowhere"  => :unknown_label
}

expect assemble("nop\n\n; three\nfrob") fails SyntaxError { line_number: 4, .. }
expect assemble("; nothing") fails :empty

table Ending | text: Str {
  lf         | "\n"
  cr         | "\r"
  cr_lf      | "\r\n"
}

type Line = blank | comment | instruction | commented | labeled | mistake

fn Line.text(self, line_number: Int) -> Text {
  match self {
    :blank => ""
    :comment => "; halt"
    :instruction => "set r1, {line_number}"
    :commented => "set r1, {line_number} ; halt"
    :labeled => "at{line_number}: set r1, {line_number}"
    :mistake => "frob"
  }
}

test "any mix of line endings gives the same program, labels and line numbers" (
  lines: List<(Line, Ending)>,
  last_ending: Ending?,
  has_byte_order_mark: Bool,
) {
  var source: Text = if has_byte_order_mark { "\u{feff}" } else { "" }
  var program = List<Instruction>(), labels = Labels(), mistakes = List<Int>(), line_number = 0
  for (line, ending) in lines {
    // This line feed only completes the ending before it.
    is_same_ending = source.ends_with("\r") and line is :blank and ending is :lf
    if not is_same_ending { line_number += 1 }

    source.add(line.text(line_number) + ending.text)
    if line is :mistake { mistakes.push(line_number) }
    if line is :labeled { labels["at{line_number}"] = program.size }
    if line is :instruction | :commented | :labeled {
      program.push(Instruction { op: :set, a: 1, constant: u16(line_number) })
    }
  }

  source.add("halt{last_ending?.text else ""}")
  program.push(Instruction { op: :halt })
  if mistakes.first() is some(first) {
    expect assemble(source) fails SyntaxError { line_number: found, .. } and found == first
  } else {
    expect assemble(source) == Labeled { program, labels }
  }
}
