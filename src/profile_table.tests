import ./assembly
import ./estimate { Sampled }
import ./isa { Address }
import ./printed { table_in }
import ./report
import ./scenes { Scene, Small, misses_from, program_from }
import ./session { Plan }
import ./truth { Truth }

fn profile_of(truth: Truth, reading: Reading) -> Profile {
  sampled = Sampled(reading, reading.cycles_on)
  Profile { event: :misses, truth, total_caused: truth.total(:misses), sampled }
}

fn top_of(rows: [(Int, Int)], count: Size) -> (List<Suspect>, List<Suspect>) {
  (truth, reading) = misses_from(rows)
  profile = profile_of(truth, reading)
  split_top(profile, profile.suspects(), count)
}

test "the top has the leaders of both profiles, and the others have the rest" {
  (top, others) = top_of([(5, 1), (0, 0), (0, 8), (90, 0), (5, 1)], 2)
  expect top.map(suspect => suspect.address) == [2, 3]
  expect others.map(suspect => suspect.address) == [0, 4]
}

test "with no samples, the top goes by the truth" {
  (top, _) = top_of([(5, 0), (9, 0)], 1)
  expect top == [Suspect { address: 1, caused: 9, samples: 0 }]
}

fn blamed_and_culprit(rows: [(Int, Int)]) -> (Address, Address)? {
  (truth, reading) = misses_from(rows)
  profile = profile_of(truth, reading)
  mistake = try find_mistake(profile, profile.suspects())
  (mistake.blamed.address, mistake.culprit.address)
}

test "only a clear mistake is called one" {
  expect blamed_and_culprit([(9, 1), (1, 5)]) == (1, 0)
  expect blamed_and_culprit([(9, 5), (1, 1)]) is none
  expect blamed_and_culprit([(1, 5), (9, 5), (1, 5)]) is none
  expect blamed_and_culprit([(4, 0), (4, 5), (4, 0)]) is none
  expect blamed_and_culprit([(1002, 0), (1000, 5)]) is none
  expect blamed_and_culprit([(1003, 0), (1000, 5)]) == (1, 0)
  expect blamed_and_culprit([(1, 0), (9, 0)]) is none
  expect blamed_and_culprit([]) is none
}

// Returns the address of the instruction that the line which starts this way names.
fn named_by(lines: [Text], start: Str) -> Int? {
  line = try lines.first_where(found => found.starts_with(start))
  line.trim_prefix(start).cut(':').0.to_int()
}

fn expect_true_sentences(program: Program, scene: Scene, limit: Size) {
  plan = Plan { ..scene.plan(), events: [:cycles], limit }
  outcome = session.run(program, plan)
  lines = table_in(report.render(program, outcome, 1), "CYCLES")

  reading = outcome.trials(scene.method, :cycles)[0]
  rows = List.filled_by(program.size, at => {
    (outcome.truth.count(:cycles, u16(at)), reading.samples.get(u16(at)) else 0)
  })

  most_caused = rows.map(row => row.0).max() else 0
  most_samples = rows.map(row => row.1).max() else 0

  // It's no mistake if one of the most sampled would be printed with the leader's percentage.
  total = outcome.elapsed_cycles
  is_mistaken = total > 0 and not rows.any(((caused, samples)) => {
    samples == most_samples
      and percentage.of(caused, total).shown() == percentage.of(most_caused, total).shown()
  })

  expect named_by(lines, "The samples blame `").map(at => rows[at].1)
    == if is_mistaken { most_samples } else { none }
  expect named_by(lines, "The real leader is `").map(at => rows[at].0)
    == if is_mistaken { most_caused } else { none }
}

test "the sentences on who's blamed agree with the profile above them" (scene: Scene) {
  expect_true_sentences(program_from(scene.seed), scene, scene.limit)
}

test "the sentences on who's blamed need a lead that shows" (scene: Scene, thousands: Small) {
  // One load's miss is a lead of 40 cycles, which shows in the shorter runs and not in the longer.
  program = assembly.assemble("again: load r1, 0\nload r2, 1\nload r3, 2\njump again").program
  expect_true_sentences(program, scene, 1000 * thousands)
}
