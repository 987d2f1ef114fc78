// The report's table for one event's profile, and the sentences below it on who's blamed.

import unicode
import ./cells { Row, listing, quantity, says_unmeasured }
import ./counter { Reading }
import ./estimate
import ./events { Event }
import ./isa { Program }
import ./percentage { Percentage, share }
import ./profiles { Profile, Suspect }
import ./session { Outcome }

const bar_width = 10

pub fn render(program: Program, outcome: Outcome, event: Event, top_count: Size) -> Text {
  profile = Profile(outcome, event)
  suspects = profile.suspects()
  var rows = profile_rows(program, outcome, profile, suspects, top_count)
  rows.insert(0, [event.name.upper_ascii(), "exact", "", "", "sampled"])
  table_text = unicode.format_table(rows, [:left, :right, :right, :left, :right, :right, :left])

  mistake = find_mistake(profile, suspects) else return table_text
  table_text
    + "The samples blame {role(program, profile, mistake.blamed)}.\n"
    + "The real leader is {role(program, profile, mistake.culprit)}.\n"
}

fn profile_rows(
  program: Program,
  outcome: Outcome,
  profile: Profile,
  suspects: [Suspect],
  top_count: Size,
) -> List<Row> {
  proved require profile.is_from(outcome) and suspects == profile.suspects()

  spec event = profile.event
  spec reading = profile.sampled.reading
  claim split_top(profile, suspects, top_count) is (top, others)
    and result.size == top.size + Int(others.size > 0)
    and (every at, suspect in top {
      shows_portion(result[at], outcome, event, reading, [suspect])
        and result[at][0] == listing(program, suspect.address)
    })
    and (others.size == 0 or shows_portion(result[top.size], outcome, event, reading, others))
  claim if not outcome.had_a_turn(event) {
    every row in result { says_unmeasured(row, 4) }
  }

  (top, others) = split_top(profile, suspects, top_count)
  proof permutation_all(
    top + others,
    suspects,
    suspect => suspect.is_from(outcome.truth, event, reading),
  )
  prove every suspect in top { suspect.is_from(outcome.truth, event, reading) }
  prove every suspect in others { suspect.is_from(outcome.truth, event, reading) }

  var rows = top.map(suspect => profile_row(listing(program, suspect.address), [suspect], profile))
  if not others.is_empty() {
    rows.push(profile_row(quantity(others.size, "other"), others, profile))
  }

  rows
}

// The truth decides which instructions get a row, and has no other part in the estimate.
spec fn shows_portion(
  row: [Text],
  outcome: Outcome,
  event: Event,
  reading: Reading,
  group: [Suspect],
) -> Bool {
  row.size >= 5
    and (every suspect in group { suspect.is_from(outcome.truth, event, reading) })
    and row[1] == decimal_with_commas(group.sum(suspect => suspect.caused))
    and row[4] == estimate.portion_text(
      reading,
      outcome.elapsed_cycles,
      group.sum(suspect => suspect.samples),
    )
}

fn profile_row(label: Str, group: [Suspect], profile: Profile) -> Row {
  claim result.size == (if profile.sampled.sample_count > 0 { 7 } else { 5 }) and result[0] == label
  claim result[1] == decimal_with_commas(group.sum(suspect => suspect.caused))
  claim result[4] == estimate.portion_text(
    profile.sampled.reading,
    profile.sampled.elapsed_cycles,
    group.sum(suspect => suspect.samples),
  )

  Profile { total_caused, sampled, .. } = profile
  caused = group.sum(suspect => suspect.caused)
  samples = group.sum(suspect => suspect.samples)
  var row: Row = [label, caused.with_commas()]
  row.append(share_cells(caused, total_caused))
  row.push(sampled.portion(samples).shown())
  if sampled.sample_count > 0 { row.append(share_cells(samples, sampled.sample_count)) }
  row
}

fn share_cells(part: Int, whole: Int) -> List<Text> {
  width = bar_width.mul_div(part, whole, :half_up) else panic("a share is part of a whole")
  [percentage.of(part, whole).shown(), "#".repeat(width)]
}

// Returns those with the largest share of either profile, by address, and then all the others.
fn split_top(profile: Profile, suspects: [Suspect], count: Size) -> (List<Suspect>, List<Suspect>) {
  claim is_permutation(result.0 + result.1, suspects)

  var top = suspects.sorted_by(suspect => -prominence(profile, suspect))
  others = top.split_off(min(count, top.size))
  (top.sorted_by(suspect => suspect.address), others)
}

fn prominence(profile: Profile, suspect: Suspect) -> F64 {
  exact = share(suspect.caused, profile.total_caused)
  sample_count = profile.sampled.sample_count
  if sample_count == 0 { exact } else { max(exact, share(suspect.samples, sample_count)) }
}

data Mistake { blamed: Suspect, culprit: Suspect }

// Returns none unless the samples' leader caused a smaller share than another instruction did, as
// those are printed. A tie for the most samples is settled in the profiler's favor.
fn find_mistake(profile: Profile, suspects: [Suspect]) -> Mistake? {
  blamed = try suspects.max_by(suspect => (suspect.samples, suspect.caused))
  culprit = try suspects.max_by(suspect => suspect.caused)
  is_clear = caused_by(profile, blamed) < caused_by(profile, culprit)
  if is_clear { Mistake { blamed, culprit } } else { none }
}

fn caused_by(profile: Profile, suspect: Suspect) -> Percentage {
  percentage.of(suspect.caused, profile.total_caused)
}

fn role(program: Program, profile: Profile, suspect: Suspect) -> Text {
  caused = caused_by(profile, suspect).shown()
  "`{listing(program, suspect.address).trim()}`, which caused {caused}"
}
