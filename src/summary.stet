// The two lines that open a report or an explanation: how the run ended, and how it was sampled.

import ./cells { quantity }
import ./counter { Sampling }
import ./cpu
import ./session { Outcome, Plan }

pub fn render(outcome: Outcome) -> Text {
  Plan { sampling, slice_cycles, .. } = outcome.plan
  instructions = quantity(outcome.truth.total(:instructions), "instruction")
  cycles = quantity(outcome.elapsed_cycles, "cycle")
  regularity = if sampling.method.is_random { "random around" } else { "fixed at" }
  period = quantity(sampling.period, "event")
  slice = quantity(slice_cycles, "cycle")
  """
    The program {ending(outcome.stop)} after {instructions} and {cycles}.
    Period: {regularity} {period}. Skid: {skid(sampling)}. Slice: {slice}.

    """
}

fn skid(sampling: Sampling) -> Text {
  if sampling.method.is_precise { return "none, with precise capture" }
  longest = quantity(Int(sampling.skid) + sampling.jitter, "instruction")
  if sampling.jitter == 0 { longest } else { "{Int(sampling.skid).with_commas()} to {longest}" }
}

pub fn ending(stop: cpu.Stop?) -> Text {
  match stop {
    none => "reached the limit"
    some(:halted) => "halted"
    some(:divided_by_zero(address)) => "divided by zero at address {address}"
    some(:left_program(address)) => "found no instruction at address {address}"
  }
}
