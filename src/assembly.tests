test "labels, comments and each form of operand" {
  source = """
    ; a comment: with a colon
    top:  set r1, 0x10   ; sixteen

    next_1:
      load\tr2, r1 + 8
      add r15,r2
      jz r2, end
      jump next_1
    end: halt
    """
  expect assemble(source) == [
    Instruction { op: :set, a: 1, constant: 16 },
    Instruction { op: :load, a: 2, b: 1, constant: 8 },
    Instruction { op: :add, a: 15, b: 2 },
    Instruction { op: :jz, a: 2, constant: 5 },
    Instruction { op: :jump, constant: 1 },
    Instruction { op: :halt },
  ]
}

test "a disassembly reads back with every field that's used" (instruction: Instruction) {
  Instruction { op, a, constant, .. } = instruction
  used = match op.shape {
    :bare => Instruction { op }
    :target => Instruction { op, constant }
    :register_target => Instruction { op, a, constant }
    :register_operand => instruction
  }

  expect assemble(disassemble(instruction)) == [used]
}

fn problem_with(line: Str) -> Problem? {
  _ = assemble("top: nop\n{line}") catch SyntaxError(e) { return e.problem }
  none
}

test problem_with {
  "frob r1, 2"    => :unknown_mnemonic
  "halt r1"       => :wrong_operand_count
  "add r1"        => :wrong_operand_count
  "jump"          => :wrong_operand_count
  "add r16, 1"    => :bad_register
  "add 1, 1"      => :bad_register
  "add r1, 65535" => none
  "add r1, 65536" => :bad_constant
  "add r1, -1"    => :bad_constant
  "add r1, r2+"   => :bad_constant
  "9lives: nop"   => :bad_label
  "top: nop"      => :repeated_label
  "jump nowhere"  => :unknown_label
}

expect assemble("nop\n\n; three\nfrob") fails SyntaxError { line_number: 4, .. }
expect assemble("; nothing") fails :empty
