const source = """
  nop
  start: ; Two labels share address 1.
  again: nop
  nop
  nop
  single: nop
  r1: nop
  halt
  end:
  """

fn covered(text: Str) -> (Address, Address) {
  labeled = assembly.assemble(source)
  place = parse(text, labeled.program, labeled.labels)
  (place.first, place.last)
}

test covered {
  "0"      => (0, 0)
  "6"      => (6, 6)
  "04"     => (4, 4)
  "4-4"    => (4, 4)
  "0-6"    => (0, 6)
  "start"  => (1, 3)
  "again"  => (1, 3)
  "single" => (4, 4)
  "r1"     => (5, 6)
}

test "anything else is refused" {
  for text in ["", "-", "-3", "3-", "1-2-3", "+4", "0x4", " 4", "1 - 2", "Again", "again-4", "é"] {
    expect covered(text) fails Problem.unknown
  }

  for text in ["7", "0-7", "65536", "65537", "0-99999999999999999999"] {
    expect covered(text) fails Problem.past_the_end
  }

  expect covered("4-3") fails Problem.backward
  expect covered("end") fails Problem.empty_label
}

test "the last label runs to the program's end" {
  labeled = assembly.assemble("nop\ntail: nop\nhalt")
  expect parse("tail", labeled.program, labeled.labels) == Place { first: 1, last: 2 }
}

test "a range is accepted only if it goes forward, inside the program" {
  (first, last) = (each(0..9), each(0..9))
  found: (Address, Address)? = covered("{first}-{last}") catch _ { none }
  expect found == if first <= last <= 6 { (u16(first), u16(last)) } else { none }
}
