import ./assembly

type Finished { cpu: Cpu, steps: List<Step>, stop: Stop? }

// Runs a program whose lines are separated by slashes.
fn finish(source: Str) -> Finished {
  program = assembly.assemble(source.replace("/", "\n")).program catch e { panic("{e}") }
  var cpu = Cpu(), steps = List<Step>()
  stop = cpu.run(program, 1000, edit steps)
  Finished { cpu, steps, stop }
}

fn r1_after(source: Str) -> u32 { finish(source).cpu.registers[1] }

fn counts_of(event: Event, source: Str) -> List<u8> {
  finish(source).steps.map(step => step.count(event))
}

test r1_after {
  "set r2, 5 / set r1, r2+2"                       => 7
  "set r0, 5 / set r1, r0+1"                       => 1
  "sub r1, 1"                                      => 0xffff_ffff
  "sub r1, 1 / add r1, 3"                          => 2
  "sub r1, 1 / mul r1, 3"                          => 0xffff_fffd
  "set r1, 17 / div r1, 5"                         => 3
  "set r1, 12 / and r1, 10"                        => 8
  "set r1, 12 / or r1, 10"                         => 14
  "set r1, 12 / xor r1, 10"                        => 6
  "set r1, 3 / shl r1, 31"                         => 0x8000_0000
  "sub r1, 1 / shr r1, 60"                         => 15
  "set r2, 9 / store r2, 4 / load r1, 4"           => 9
  "set r2, 9 / store r2, r2+65535 / load r1, 8"    => 9
  "jump 2 / set r1, 1 / add r1, 2"                 => 2
  "jz r2, 2 / set r1, 1 / add r1, 2"               => 2
  "jnz r2, 2 / set r1, 1 / add r1, 2"              => 3
  "set r2, 4 / add r1, r2 / sub r2, 1 / jnz r2, 1" => 10
}

test "each instruction's events, worked by hand" {
  source = "load r1, 0 / store r1, 1 / mul r1, 2 / div r1, 2 / jump 5 / jz r0, 6 / halt"
  expect counts_of(:cycles, source) == [42, 2, 3, 24, 1, 13, 1]
  expect counts_of(:instructions, source) == [1, 1, 1, 1, 1, 1, 1]
  expect counts_of(:loads, source) == [1, 0, 0, 0, 0, 0, 0]
  expect counts_of(:stores, source) == [0, 1, 0, 0, 0, 0, 0]
  expect counts_of(:misses, source) == [1, 0, 0, 0, 0, 0, 0]
  expect counts_of(:branches, source) == [0, 0, 0, 0, 1, 1, 0]
  expect counts_of(:mispredicts, source) == [0, 0, 0, 0, 0, 1, 0]
}

test "a line holds 16 words, and is evicted by the one 1,024 words on" {
  source = "load r1, 0 / load r1, 15 / load r1, 16 / store r1, 1024 / load r1, 0 / load r1, 16"
  expect counts_of(:misses, source) == [1, 0, 1, 1, 1, 0]
}

test "the predictor takes two surprises to change a firm mind" {
  var predictor = Predictor {}
  outcomes = [true, true, true, true, false, false, false, false, true, false]
  expect outcomes.map(is_taken => Int(predictor.mispredicts(7, is_taken)))
    == [1, 0, 0, 0, 1, 1, 0, 0, 1, 0]
}

test "branches that are 256 addresses apart share a predictor" {
  var predictor = Predictor {}
  expect predictor.mispredicts(7, true)
  expect not predictor.mispredicts(7 + 256, true) and predictor.mispredicts(7 + 128, true)
}

test "interrupts are held from the end of lock until the end of unlock" {
  steps = finish("nop / lock / lock / nop / unlock / halt").steps
  expect steps.map(step => step.is_locked) == [false, true, true, true, false, false]
}

test "the ways to stop" {
  expect finish("halt / nop").stop == :halted
  expect finish("nop").stop == :left_program(1)
  expect finish("jump 65535").stop == :left_program(65_535)
  expect finish("nop / div r1, r2").stop == :divided_by_zero(1)
  expect counts_of(:cycles, "nop / div r1, r2") == [1]
  expect finish("jump 0").stop is none and finish("jump 0").steps.size == 1000
}
