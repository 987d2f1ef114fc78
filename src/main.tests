// The helpers that run the real main on a simulated machine, and the tests of how it reads its
// input. The tests of each command are in commands/.
//
// A program that starts has a --limit, since a thorough test also damages the programs, and a
// damaged one may loop forever.

import server/scenarios { CommandResult, read_file_bytes, run_command, write_file }
import ./printed { squeezed_lines }

const examples = embed "../examples/"
const default_limit = 20_000

pub fn with_examples(scene: fn()) {
  scenarios.run(main, autostart: false, files: examples, scene)
}

// Runs `run` or `explain`, and gives it the limit.
pub fn skid(arguments: Str, limit: Size = default_limit) -> CommandResult {
  run_command("{arguments} --limit {limit}")
}

// Expects the command to succeed, and returns its lines with a single space between columns.
pub fn lines_of(arguments: Str, limit: Size = default_limit) -> List<Text> {
  result = skid(arguments, limit)
  expect result.exit_code == 0 and result.stderr == ""
  squeezed_lines(result.stdout)
}

pub fn refusal(message: Str) -> CommandResult {
  CommandResult { exit_code: 2, stderr: "skid: {message}\n" }
}

test "bad input is refused" with scenarios {
  with_examples(() => {
    write_file("bad.asm", "nop\nfrob")
    write_file("bad.bin", [99, 0, 0, 0])
    expect skid("run bad.asm") == refusal("bad.asm: line 2: unknown instruction")
    expect skid("run bad.bin") == refusal("bad.bin: unknown opcode 99 at address 0")
    expect run_command("run none") == refusal("none: no such file or folder")
    expect run_command("run none -e loads -e loads")
      == refusal("--event: names an event twice (see --help)")
    for option in ["--period", "--slice", "--trials"] {
      expect run_command("run none {option} 0").stderr.starts_with("skid: {option}")
    }
  })
}

test "a comment ends at a carriage return, in every command" with scenarios {
  with_examples(() => {
    source = "set r1, 2 ; twice\ragain: nop ; wait\r\nsub r1, 1\njnz r1, again\r\rhalt\r"
    stdout = """
      address,instruction,instructions_exact,instructions_samples,instructions_estimated
      0,"set r1, 2",1,1,1
      1,"nop",2,2,2
      2,"sub r1, 1",2,2,2
      3,"jnz r1, 1",2,2,2
      4,"halt",1,1,1

      """
    write_file("p.asm", source)
    expect skid("run p.asm -e instructions --period 1 --skid 0 --csv") == CommandResult { stdout }
    expect skid("explain p.asm again").stdout.contains("Here: addresses 1 to 4.")

    write_file("three.asm", "nop ; a\rnop\rhalt\r")
    expect run_command("assemble three.asm -o three.bin") == CommandResult {}
    expect read_file_bytes("three.bin") == [1, 0, 0, 0, 1, 0, 0, 0, 0, 0, 0, 0]
    write_file("p.asm", "nop\r\n\n\r; four\rfrob")
    expect skid("run p.asm") == refusal("p.asm: line 5: unknown instruction")
  })
}

test "a refusal names the line under mixed line endings, or the bytes that are short"
    with scenarios {
  with_examples(() => {
    write_file("p.asm", "nop ; one\rnop\r\nnop\n\rjump nowhere\nhalt\n")
    expect skid("run p.asm") == refusal("p.asm: line 5: unknown label")

    write_file("p.bin", "abcde")
    expect skid("run p.bin") == refusal("p.bin: the last instruction has fewer than 4 bytes")
  })
}
