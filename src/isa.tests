test "the format, worked by hand" {
  expect decode([12, 0x3f, 0x34, 0x12, 0, 0, 0, 0])
    == [Instruction { op: :load, a: 3, b: 15, constant: 0x1234 }, Instruction { op: :halt }]
}

// Moving a row of the table would change the meaning of every saved program.
test "the opcodes keep their numbers" {
  expect Op.all.map(op => op.mnemonic).join(" ")
    == "halt nop set add sub mul div and or xor shl shr load store jump jz jnz lock unlock"
}

test "decoding undoes encoding" (program: Program) { expect decode(encode(program)) == program }

test "bytes that aren't a program are refused" {
  expect decode([]) fails :empty
  expect decode([1, 0, 0, 0, 1]) fails :cut_short
  expect decode([1, 0, 0, 0, 19, 0, 0, 0]) fails :unknown_opcode(1, 19)
}

test "a program may fill the address space, and no more" {
  expect program_of(List.filled(65_536, Instruction { op: :nop })).size == 65_536
  expect program_of(List.filled(65_537, Instruction { op: :nop })) fails :too_long
}
