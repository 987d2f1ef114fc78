// Puts the sections of `run`'s report in order.

import ./isa { Program }
import ./profile_table
import ./remedies
import ./session { Outcome }
import ./summary
import ./totals

// Each profile lists `top` instructions.
pub fn render(program: Program, outcome: Outcome, top: Size) -> Text {
  proved require outcome.plan.kind is :every_trial(_)

  var sections: List<Text> = [summary.render(outcome), totals.render(outcome)]
  for event in outcome.plan.events {
    if outcome.truth.total(event) > 0 {
      sections.push(profile_table.render(program, outcome, event, top))
    }
  }

  sections.push(remedies.render(outcome))
  sections.join("\n")
}
