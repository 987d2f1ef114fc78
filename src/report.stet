// Sets what the profilers found beside the truth.

import unicode
import ./cells { Row, listing, quantity, says_unmeasured }
import ./comparison { Comparison, Suspect }
import ./counter { Method, Reading }
import ./estimate
import ./events { Event }
import ./isa { Program }
import ./percentage
import ./session { Outcome, Plan }
import ./summary
import ./truth
import ./verdict { Errors }

const bar_width = 10

pub data View {
  method: Method,  // The totals and profiles are those of this method's first trial.
  top: Size,       // How many instructions each profile lists.
}

pub fn render(program: Program, plan: Plan, outcome: Outcome, view: View) -> Text {
  var sections: List<Text> = [
    summary.render(plan, outcome, view.method),
    totals(plan, outcome, view.method),
  ]
  for event in plan.events {
    if outcome.truth.total(event) > 0 { sections.push(profile(program, outcome, event, view)) }
  }

  sections.push(remedies(plan, outcome))
  sections.join("\n")
}

fn totals(plan: Plan, outcome: Outcome, method: Method) -> Text {
  var rows = totals_rows(plan, outcome, method)
  rows.insert(0, ["TOTALS", "exact", "estimated", "error", "on a counter", "samples", "lost"])
  unicode.format_table(rows, [:left, :right, :right, :right, :right, :right, :right])
}

fn totals_rows(plan: Plan, outcome: Outcome, method: Method) -> List<Row> {
  claim result.size == plan.events.size
  claim every at, event in plan.events {
    outcome.trials(method, event).first() is some(reading)
      and shows_total(result[at], outcome, event, reading)
  }

  plan.events.map(event => totals_row(outcome, event, outcome.trials(method, event)[0]))
}

spec fn shows_total(row: [Text], outcome: Outcome, event: Event, reading: Reading) -> Bool {
  row.size >= 3
    and row[0] == event.name
    and row[1] == decimal_with_commas(events.count_in(outcome.steps, event))
    and row[2] == estimate.total_text(reading, outcome.elapsed_cycles)
    and if outcome.had_a_turn(event) {
      row.size == 7
        and row[5] == decimal_with_commas(reading.samples.values().sum())
        and row[6] == decimal_with_commas(reading.lost)
    } else {
      says_unmeasured(row, 2)
    }
}

fn totals_row(outcome: Outcome, event: Event, reading: Reading) -> Row {
  claim if outcome.fits(reading, event) { shows_total(result, outcome, event, reading) }

  exact = outcome.truth.total(event)
  proof truth.total_is_exact(outcome.truth, outcome.steps, event)
  estimated = estimate.total(reading, outcome.elapsed_cycles)
  var row: Row = [event.name, exact.with_commas(), estimated.shown()]
  if estimated is :about(count) {
    row.append([
      relative_error(count, exact),
      percentage.of(reading.cycles_on, outcome.elapsed_cycles).shown(),
      reading.sample_count().with_commas(),
      reading.lost.with_commas(),
    ])
  }

  row
}

fn relative_error(estimated: Int, exact: Int) -> Text {
  if estimated == exact { return "none" }
  sign = if estimated > exact { "+" } else { "-" }
  "{sign}{percentage.of((estimated - exact).abs(), exact).shown()}"
}

fn profile(program: Program, outcome: Outcome, event: Event, view: View) -> Text {
  var rows = profile_rows(program, outcome, event, view)
  rows.insert(0, [event.name.upper_ascii(), "exact", "", "", "sampled"])
  table_text = unicode.format_table(rows, [:left, :right, :right, :left, :right, :right, :left])

  compared = Comparison(outcome.truth, event, outcome.trials(view.method, event)[0])
  mistake = compared.mistake() else return table_text
  table_text
    + "The samples blame {role(program, mistake.blamed, compared)}.\n"
    + "The real leader is {role(program, mistake.culprit, compared)}.\n"
}

fn profile_rows(program: Program, outcome: Outcome, event: Event, view: View) -> List<Row> {
  claim outcome.trials(view.method, event).first() is some(reading)
    and Comparison(outcome.truth, event, reading).split_top(view.top) is (top, others)
    and result.size == top.size + Int(others.size > 0)
    and (every at, suspect in top {
      shows_portion(result[at], outcome, event, reading, [suspect])
        and result[at][0] == listing(program, suspect.address)
    })
    and (others.size == 0 or shows_portion(result[top.size], outcome, event, reading, others))
  claim if not outcome.had_a_turn(event) {
    every row in result { says_unmeasured(row, 4) }
  }

  reading = outcome.trials(view.method, event)[0]
  compared = Comparison(outcome.truth, event, reading)
  (top, others) = compared.split_top(view.top)
  proof permutation_all(
    top + others,
    compared.suspects,
    suspect => suspect.is_from(outcome.truth, event, reading),
  )
  prove every suspect in top { suspect.is_from(outcome.truth, event, reading) }
  prove every suspect in others { suspect.is_from(outcome.truth, event, reading) }

  var rows = top.map(
    suspect => profile_row(
      listing(program, suspect.address),
      [suspect],
      compared,
      reading,
      outcome.elapsed_cycles,
    )
  )
  if not others.is_empty() {
    rows.push(
      profile_row(quantity(others.size, "other"), others, compared, reading, outcome.elapsed_cycles)
    )
  }

  rows
}

// The truth decides which instructions get a row, and has no other part in the estimate.
spec fn shows_portion(
  row: [Text],
  outcome: Outcome,
  event: Event,
  reading: Reading,
  group: [Suspect],
) -> Bool {
  row.size >= 5
    and (every suspect in group { suspect.is_from(outcome.truth, event, reading) })
    and row[1] == decimal_with_commas(group.sum(suspect => suspect.caused))
    and row[4] == estimate.portion_text(
      reading,
      outcome.elapsed_cycles,
      group.sum(suspect => suspect.samples),
    )
}

fn profile_row(
  label: Str,
  group: [Suspect],
  compared: Comparison,
  reading: Reading,
  elapsed_cycles: Int,
) -> Row {
  claim result.size == (if compared.total_samples > 0 { 7 } else { 5 }) and result[0] == label
  claim result[1] == decimal_with_commas(group.sum(suspect => suspect.caused))
  claim result[4]
    == estimate.portion_text(reading, elapsed_cycles, group.sum(suspect => suspect.samples))

  caused = group.sum(suspect => suspect.caused)
  samples = group.sum(suspect => suspect.samples)
  var row: Row = [label, caused.with_commas()]
  row.append(share_cells(caused, compared.total_caused))
  row.push(estimate.portion(reading, elapsed_cycles, samples).shown())
  if compared.total_samples > 0 { row.append(share_cells(samples, compared.total_samples)) }
  row
}

fn role(program: Program, suspect: Suspect, compared: Comparison) -> Text {
  caused = compared.caused_by(suspect).shown()
  "`{listing(program, suspect.address).trim()}`, which caused {caused}"
}

fn share_cells(part: Int, whole: Int) -> List<Text> {
  width = bar_width.mul_div(part, whole, :half_up) else panic("a share is part of a whole")
  [percentage.of(part, whole).shown(), "#".repeat(width)]
}

table Question | heading: Str       | before: Method | after: Method {
  random       | "random period"    | :plain         | :random
  precise      | "precise capture"  | :plain         | :precise
  both         | "both"             | :plain         | :both
  random_too   | "both vs. precise" | :precise       | :both
}

fn remedies(plan: Plan, outcome: Outcome) -> Text {
  findings = plan.events.map(event => findings_for(outcome, event))
  error_rows = [labeled("MISPLACED", Method.all.map(method => "{method.name}"))]
    + findings.map(found => found.errors)
  verdict_rows = [labeled("REMEDIES", Question.all.map(question => "{question.heading}"))]
    + findings.map(found => found.verdicts)

  trials = quantity(plan.trials, "trial")
  """
    {unicode.format_table(error_rows, [:left, :right, :right, :right, :right]).trim_end()}
    That's the share of events that the samples failed to place, averaged over {trials}.

    {unicode.format_table(verdict_rows, []).trim_end()}
    A change is clear if it shows in MISPLACED and in more trials than luck would explain (six at least).

    """
}

// An event's row in each of the last two tables.
type Findings { errors: Row, verdicts: Row }

fn findings_for(outcome: Outcome, event: Event) -> Findings {
  claim if not outcome.had_a_turn(event) {
    says_unmeasured(result.errors, 1) and says_unmeasured(result.verdicts, 1)
  }

  // A column says just what its own two methods' trials and printed averages have earned.
  spec is_compared = why_not_compared(outcome, event) is none
  claim result.verdicts.size == 1 + if is_compared { Question.all.size } else { 1 }
  claim if not is_compared { result.verdicts.get(1) == why_not_compared(outcome, event) }
  claim if is_compared {
    result.errors.size == 1 + Method.all.size and every method: Method {
      result.errors[1 + Int(method)] == trial_errors(outcome, method, event).average.shown()
    }
  }

  claim if is_compared {
    every question: Question {
      verdict.says_result(
        result.verdicts[1 + Int(question)],
        trial_errors(outcome, question.before, event),
        trial_errors(outcome, question.after, event),
      )
    }
  }

  if why_not_compared(outcome, event) is some(reason) {
    return Findings { errors: [event.name, reason], verdicts: [event.name, reason] }
  }

  errors = Method.all.map(method => trial_errors(outcome, method, event))
  verdicts = Question.all.map(
    question => verdict.of_errors(errors[Int(question.before)], errors[Int(question.after)])
  )
  Findings {
    errors: labeled(event.name, errors.map(found => found.average.shown())),
    verdicts: labeled(event.name, verdicts.map(found => "{found.wording}")),
  }
}

// Turns don't depend on the method or the trial, so any reading says whether the event had one.
fn why_not_compared(outcome: Outcome, event: Event) -> Text? {
  claim (result == "unmeasured") == not outcome.had_a_turn(event)
  claim result is none | some("unmeasured" | "no events" | "no samples")
  claim if result == "no events" { outcome.truth.total(event) == 0 }
  claim if result == "no samples" {
    every method: Method {
      every reading in outcome.trials(method, event) { reading.samples.is_empty() }
    }
  }

  estimated = estimate.total(outcome.trials(:plain, event)[0], outcome.elapsed_cycles)
  if estimated is :unmeasured { return estimated.shown() }
  if outcome.truth.total(event) == 0 { return "no events" }

  was_sampled = Method.all.any(method => {
    outcome.trials(method, event).any(reading => not reading.samples.is_empty())
  })

  if was_sampled { none } else { "no samples" }
}

fn trial_errors(outcome: Outcome, method: Method, event: Event) -> Errors {
  // Each trial counts once, since a lucky one that was repeated would pass the sign test.
  claim result.trials.size == outcome.trials(method, event).size
  claim every trial, reading in outcome.trials(method, event) {
    identical(
      result.trials[trial],
      comparison.error(outcome.truth, event, outcome.truth.total(event), reading),
    )
  }

  total = outcome.truth.total(event)
  readings = outcome.trials(method, event)
  Errors(readings.map(reading => comparison.error(outcome.truth, event, total, reading)))
}

fn labeled(label: Str, take cells: Row) -> Row {
  cells.insert(0, label)
  cells
}
