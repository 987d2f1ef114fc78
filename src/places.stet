// The instructions that `explain` is asked about.

import ./assembly { Labels }
import ./isa { Address, Program }

pub data Place { first: Address, last: Address } where first <= last

pub fn Place.has(self, address: Address) -> Bool { @first <= address <= @last }

pub fn Place.sum(self, count: fn(Address) -> Int) -> Int {
  claim result == range_list(@first, @last + 1).sum(at => count(Address.wrap(at)))

  var total = 0
  for at in Int(@first)..Int(@last) + 1 { total += count(Address(at)) }

  total
}

pub table Problem | message: LogLine {
  unknown         | "isn't an address, a range such as 4-9, or one of the program's labels"
  backward        | "is a backward range"
  past_the_end    | "goes past the last instruction"
  empty_label     | "is a label that covers no instruction"
}

// Reads an address, an inclusive range such as "4-9", or a label.
pub fn parse(text: Str, program: Program, labels: Labels) -> Place {
  if labels.get(text) is some(address) { return from_label(address, program, labels) }

  (from, to) = text.cut('-')
  first = parse_address(from, program)
  last = parse_address(to else from, program)
  if first > last { fail Problem.backward }
  Place { first, last }
}

fn from_label(first: Int, program: Program, labels: Labels) -> Place {
  if first >= program.size { fail Problem.empty_label }

  end = labels.values().filter(address => address > first).min() else program.size
  Place { first: Address(first), last: Address(end - 1) }
}

fn parse_address(digits: Str, program: Program) -> Address {
  if digits.is_empty() or not digits.bytes.all(byte => byte.is_digit()) { fail Problem.unknown }

  // They're all digits, so this can only fail by being too large.
  address = digits.parse_digits(10) else fail Problem.past_the_end
  if address >= program.size { fail Problem.past_the_end }
  Address(address)
}
