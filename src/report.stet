// Puts the sections of `run`'s report in order.

import ./counter { Method }
import ./isa { Program }
import ./profile_table
import ./remedies
import ./session { Outcome, Plan }
import ./summary
import ./totals

pub data View {
  method: Method,  // The totals and profiles are those of this method's first trial.
  top: Size,       // How many instructions each profile lists.
}

pub fn render(program: Program, plan: Plan, outcome: Outcome, view: View) -> Text {
  var sections: List<Text> = [
    summary.render(plan, outcome, view.method),
    totals.render(plan, outcome, view.method),
  ]
  for event in plan.events {
    if outcome.truth.total(event) > 0 {
      sections.push(profile_table.render(program, outcome, event, view.method, view.top))
    }
  }

  sections.push(remedies.render(plan, outcome))
  sections.join("\n")
}
