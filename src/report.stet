// Sets what the profilers found beside the truth.

import unicode
import ./assembly
import ./comparison { Comparison, Suspect, share }
import ./counter { Method, Sampling }
import ./cpu
import ./estimate
import ./events { Event }
import ./isa { Program }
import ./session { Outcome, Plan }
import ./verdict

const bar_width = 10

type Row = List<Text>

pub data View {
  method: Method,  // The totals and profiles are those of this method's first trial.
  top: Size,       // How many instructions each profile lists.
}

pub fn render(program: Program, plan: Plan, outcome: Outcome, view: View) -> Text {
  var sections: List<Text> = [
    summary(plan, outcome, view.method),
    totals(plan, outcome, view.method),
  ]
  for event in plan.events {
    if outcome.truth.total(event) > 0 { sections.push(profile(program, outcome, event, view)) }
  }

  sections.push(remedies(plan, outcome))
  sections.join("\n")
}

fn summary(plan: Plan, outcome: Outcome, method: Method) -> Text {
  instructions = quantity(outcome.truth.total(:instructions), "instruction")
  cycles = quantity(outcome.elapsed_cycles, "cycle")
  regularity = if method.is_random { "random around" } else { "fixed at" }
  period = quantity(plan.sampling.period, "event")
  slice = quantity(plan.slice_cycles, "cycle")
  """
    The program {ending(outcome.stop)} after {instructions} and {cycles}.
    Period: {regularity} {period}. Skid: {skid(plan.sampling, method)}. Slice: {slice}.

    """
}

fn skid(sampling: Sampling, method: Method) -> Text {
  if method.is_precise { return "none, with precise capture" }
  longest = quantity(Int(sampling.skid) + sampling.jitter, "instruction")
  if sampling.jitter == 0 { longest } else { "{Int(sampling.skid).with_commas()} to {longest}" }
}

pub fn ending(stop: cpu.Stop?) -> Text {
  match stop {
    none => "reached the limit"
    some(:halted) => "halted"
    some(:divided_by_zero(address)) => "divided by zero at address {address}"
    some(:left_program(address)) => "found no instruction at address {address}"
  }
}

fn totals(plan: Plan, outcome: Outcome, method: Method) -> Text {
  var rows: List<Row> = [
    ["TOTALS", "exact", "estimated", "error", "on a counter", "samples", "lost"],
  ]
  for event in plan.events {
    reading = outcome.trials(method, event)[0]
    exact = outcome.truth.total(event)
    estimated = estimate.total(reading, outcome.elapsed_cycles)
    var row: Row = [event.name, exact.with_commas(), estimated.shown()]
    if estimated is :about(count) {
      row.append([
        relative_error(count, exact),
        percent(reading.cycles_on, outcome.elapsed_cycles),
        reading.sample_count().with_commas(),
        reading.lost.with_commas(),
      ])
    }

    rows.push(row)
  }

  unicode.format_table(rows, [:left, :right, :right, :right, :right, :right, :right])
}

fn relative_error(estimated: Int, exact: Int) -> Text {
  if estimated == exact { return "none" }
  "{if estimated > exact { "+" } else { "-" }}{percent((estimated - exact).abs(), exact)}"
}

fn profile(program: Program, outcome: Outcome, event: Event, view: View) -> Text {
  reading = outcome.trials(view.method, event)[0]
  compared = Comparison(outcome.truth, event, reading)
  (top, others) = compared.split_top(view.top)

  var lines = top.map(suspect => (listing(program, suspect), suspect.caused, suspect.samples))
  if not others.is_empty() {
    lines.push(
      (
        quantity(others.size, "other"),
        others.sum(other => other.caused),
        others.sum(other => other.samples),
      )
    )
  }

  var rows: List<Row> = [[event.name.upper_ascii(), "exact", "", "", "sampled"]]
  for (label, caused, samples) in lines {
    var row: Row = [label, caused.with_commas()]
    row.append(share_cells(caused, compared.total_caused))
    row.push(estimate.portion(reading, outcome.elapsed_cycles, samples).shown())
    if compared.total_samples > 0 { row.append(share_cells(samples, compared.total_samples)) }
    rows.push(row)
  }

  table_text = unicode.format_table(rows, [:left, :right, :right, :left, :right, :right, :left])
  mistake = compared.mistake() else return table_text
  table_text
    + "The samples blame {role(program, mistake.blamed, compared)}.\n"
    + "The real leader is {role(program, mistake.culprit, compared)}.\n"
}

fn listing(program: Program, suspect: Suspect) -> Text {
  address = "{suspect.address}".pad_start("{program.size - 1}".size)
  "{address}: {assembly.disassemble(program[suspect.address])}"
}

fn role(program: Program, suspect: Suspect, compared: Comparison) -> Text {
  caused = percent(suspect.caused, compared.total_caused)
  "`{listing(program, suspect).trim()}`, which caused {caused}"
}

fn share_cells(part: Int, whole: Int) -> List<Text> {
  width = bar_width.mul_div(part, whole, :half_up) else panic("a share is part of a whole")
  [percent(part, whole), "#".repeat(width)]
}

table Question | heading: Str       | before: Method | after: Method {
  random       | "random period"    | :plain         | :random
  precise      | "precise capture"  | :plain         | :precise
  both         | "both"             | :plain         | :both
  random_too   | "both vs. precise" | :precise       | :both
}

fn remedies(plan: Plan, outcome: Outcome) -> Text {
  var error_rows: List<Row> = [labeled("MISPLACED", Method.all.map(method => "{method.name}"))]
  var verdict_rows: List<Row> = [
    labeled("REMEDIES", Question.all.map(question => "{question.heading}")),
  ]
  for event in plan.events {
    if why_not_compared(outcome, event) is some(reason) {
      error_rows.push([event.name, reason])
      verdict_rows.push([event.name, reason])
      continue
    }

    errors = Map.of(Method.all, method => (method, trial_errors(outcome, method, event)))
    error_rows.push(labeled(event.name, Method.all.map(method => as_percent(mean(errors[method])))))
    verdicts = Question.all.map(
      question => verdict.of_trials(errors[question.before], errors[question.after])
    )
    verdict_rows.push(labeled(event.name, verdicts.map(found => "{found.wording}")))
  }

  trials = quantity(plan.trials, "trial")
  """
    {unicode.format_table(error_rows, [:left, :right, :right, :right, :right]).trim_end()}
    That's the share of events that the samples failed to place, averaged over {trials}.

    {unicode.format_table(verdict_rows, []).trim_end()}
    A change is clear if it shows in more trials than luck would explain, and in at least six.

    """
}

// Turns don't depend on the method or the trial, so any reading says whether the event had one.
fn why_not_compared(outcome: Outcome, event: Event) -> Text? {
  estimated = estimate.total(outcome.trials(:plain, event)[0], outcome.elapsed_cycles)
  if estimated is :unmeasured { return estimated.shown() }
  if outcome.truth.total(event) == 0 { return "no events" }

  was_sampled = Method.all.any(method => {
    outcome.trials(method, event).any(reading => not reading.samples.is_empty())
  })

  if was_sampled { none } else { "no samples" }
}

fn trial_errors(outcome: Outcome, method: Method, event: Event) -> List<F64> {
  outcome.trials(method, event).map(reading => Comparison(outcome.truth, event, reading).error())
}

fn mean(values: [F64]) -> F64 { values.sum() / F64(values.size) }

fn labeled(label: Str, take cells: Row) -> Row {
  cells.insert(0, label)
  cells
}

fn percent(part: Int, whole: Int) -> Text { as_percent(share(part, whole)) }

fn as_percent(fraction: F64) -> Text { "{(100.0 * fraction).to_fixed(1)}%" }

fn quantity(count: Int, noun: Str) -> Text {
  "{count.with_commas()} {noun}{if count == 1 { "" } else { "s" }}"
}
