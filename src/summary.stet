// The two lines that open a report or an explanation: how the run ended, and how it was sampled.

import ./cells { quantity }
import ./counter { Method, Sampling }
import ./cpu
import ./session { Outcome, Plan }

pub fn render(plan: Plan, outcome: Outcome, method: Method) -> Text {
  instructions = quantity(outcome.truth.total(:instructions), "instruction")
  cycles = quantity(outcome.elapsed_cycles, "cycle")
  regularity = if method.is_random { "random around" } else { "fixed at" }
  period = quantity(plan.sampling.period, "event")
  slice = quantity(plan.slice_cycles, "cycle")
  """
    The program {ending(outcome.stop)} after {instructions} and {cycles}.
    Period: {regularity} {period}. Skid: {skid(plan.sampling, method)}. Slice: {slice}.

    """
}

fn skid(sampling: Sampling, method: Method) -> Text {
  if method.is_precise { return "none, with precise capture" }
  longest = quantity(Int(sampling.skid) + sampling.jitter, "instruction")
  if sampling.jitter == 0 { longest } else { "{Int(sampling.skid).with_commas()} to {longest}" }
}

pub fn ending(stop: cpu.Stop?) -> Text {
  match stop {
    none => "reached the limit"
    some(:halted) => "halted"
    some(:divided_by_zero(address)) => "divided by zero at address {address}"
    some(:left_program(address)) => "found no instruction at address {address}"
  }
}
