// Sets what the profilers found beside the truth.

import unicode
import ./counter { Method, Sampling }
import ./cpu
import ./estimate
import ./session { Outcome, Plan }

// The totals and profiles are those of one method's first trial.
pub data View { method: Method = :plain }

pub fn render(plan: Plan, outcome: Outcome, view: View) -> Text {
  [summary(plan, outcome, view.method), totals(plan, outcome, view.method)].join("\n")
}

fn summary(plan: Plan, outcome: Outcome, method: Method) -> Text {
  instructions = quantity(outcome.truth.total(:instructions), "instruction")
  cycles = quantity(outcome.elapsed_cycles, "cycle")
  regularity = if method.is_random { "random around" } else { "fixed at" }
  period = quantity(plan.sampling.period, "event")
  slice = quantity(plan.slice_cycles, "cycle")
  """
    The program {ending(outcome.stop)} after {instructions} and {cycles}.
    Period: {regularity} {period}. Skid: {skid(plan.sampling, method)}. Slice: {slice}.

    """
}

fn skid(sampling: Sampling, method: Method) -> Text {
  if method.is_precise { return "none, with precise capture" }
  longest = quantity(Int(sampling.skid) + sampling.jitter, "instruction")
  if sampling.jitter == 0 { longest } else { "{Int(sampling.skid).with_commas()} to {longest}" }
}

pub fn ending(stop: cpu.Stop?) -> Text {
  match stop {
    none => "reached the limit"
    some(:halted) => "halted"
    some(:divided_by_zero(address)) => "divided by zero at address {address}"
    some(:left_program(address)) => "found no instruction at address {address}"
  }
}

fn totals(plan: Plan, outcome: Outcome, method: Method) -> Text {
  var rows: List<List<Text>> = [
    ["TOTALS", "exact", "estimated", "error", "on a counter", "samples", "lost"],
  ]
  for event in plan.events {
    reading = outcome.trials(method, event)[0]
    exact = outcome.truth.total(event)
    estimated = estimate.total(reading, outcome.elapsed_cycles)
    var row: List<Text> = [event.name, exact.with_commas(), estimated.shown()]
    if estimated is :about(count) {
      row.append([
        relative_error(count, exact),
        percent(reading.cycles_on, outcome.elapsed_cycles),
        reading.sample_count().with_commas(),
        reading.lost.with_commas(),
      ])
    }

    rows.push(row)
  }

  unicode.format_table(rows, [:left, :right, :right, :right, :right, :right, :right])
}

fn relative_error(estimated: Int, exact: Int) -> Text {
  if estimated == exact { return "none" }
  "{if estimated > exact { "+" } else { "-" }}{percent((estimated - exact).abs(), exact)}"
}

fn percent(part: Int, whole: Int) -> Text {
  require whole > 0

  "{(100.0 * F64(part) / F64(whole)).to_fixed(1)}%"
}

fn quantity(count: Int, noun: Str) -> Text {
  "{count.with_commas()} {noun}{if count == 1 { "" } else { "s" }}"
}
