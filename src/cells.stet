// The rows of the tables that are printed, and the wording that they have in common.

import ./assembly
import ./isa { Address, Program }

pub type Row = List<Text>

// The row ends with that word, so no number stands beside it.
pub spec fn says_unmeasured(row: [Text], column: Int) -> Bool {
  row.size == column + 1 and row.last() == "unmeasured"
}

pub fn listing(program: Program, address: Address) -> Text {
  padded = "{address}".pad_start("{program.size - 1}".size)
  "{padded}: {assembly.disassemble(program[address])}"
}

pub fn quantity(count: Int, noun: Str) -> Text {
  "{count.with_commas()} {noun}{if count == 1 { "" } else { "s" }}"
}
