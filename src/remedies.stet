// The report's last two tables, MISPLACED and REMEDIES. verdict.stet works out what they say.

import unicode
import ./cells { Row, quantity, says_unmeasured }
import ./counter { Method }
import ./estimate
import ./events { Event }
import ./session { Outcome }
import ./verdict { trial_errors }

table Question | heading: Str       | before: Method | after: Method {
  random       | "random period"    | :plain         | :random
  precise      | "precise capture"  | :plain         | :precise
  both         | "both"             | :plain         | :both
  random_too   | "both vs. precise" | :precise       | :both
}

pub fn render(outcome: Outcome) -> Text {
  proved require outcome.plan.kind is :every_trial(_)

  :every_trial(trial_count) = outcome.plan.kind else never
  findings = outcome.plan.events.map(event => findings_for(outcome, event))
  error_rows = [labeled("MISPLACED", Method.all.map(method => "{method.name}"))]
    + findings.map(found => found.errors)
  verdict_rows = [labeled("REMEDIES", Question.all.map(question => "{question.heading}"))]
    + findings.map(found => found.verdicts)

  trials = quantity(trial_count, "trial")
  """
    {unicode.format_table(error_rows, [:left, :right, :right, :right, :right]).trim_end()}
    That's the share of events that the samples failed to place, averaged over {trials}.

    {unicode.format_table(verdict_rows, []).trim_end()}
    A change is clear if it shows in MISPLACED and in more trials than luck would explain (six at least).

    """
}

// An event's row in each of the last two tables.
type Findings { errors: Row, verdicts: Row }

fn findings_for(outcome: Outcome, event: Event) -> Findings {
  claim if not outcome.had_a_turn(event) {
    says_unmeasured(result.errors, 1) and says_unmeasured(result.verdicts, 1)
  }

  // A column says just what its own two methods' trials and printed averages have earned.
  spec is_compared = why_not_compared(outcome, event) is none
  claim result.verdicts.size == 1 + if is_compared { Question.all.size } else { 1 }
  claim if not is_compared { result.verdicts.get(1) == why_not_compared(outcome, event) }
  claim if is_compared {
    result.errors.size == 1 + Method.all.size and every method: Method {
      result.errors[1 + Int(method)] == trial_errors(outcome, method, event).average.shown()
    }
  }

  claim if is_compared {
    every question: Question {
      verdict.says_result(
        result.verdicts[1 + Int(question)],
        trial_errors(outcome, question.before, event),
        trial_errors(outcome, question.after, event),
      )
    }
  }

  if why_not_compared(outcome, event) is some(reason) {
    return Findings { errors: [event.name, reason], verdicts: [event.name, reason] }
  }

  errors = Method.all.map(method => trial_errors(outcome, method, event))
  verdicts = Question.all.map(
    question => verdict.of_errors(errors[Int(question.before)], errors[Int(question.after)])
  )
  Findings {
    errors: labeled(event.name, errors.map(found => found.average.shown())),
    verdicts: labeled(event.name, verdicts.map(found => "{found.wording}")),
  }
}

// Turns don't depend on the method or the trial, so any reading says whether the event had one.
fn why_not_compared(outcome: Outcome, event: Event) -> Text? {
  claim (result == "unmeasured") == not outcome.had_a_turn(event)
  claim result is none | some("unmeasured" | "no events" | "no samples")
  claim if result == "no events" { outcome.truth.total(event) == 0 }
  claim if result == "no samples" {
    every method: Method {
      every reading in outcome.trials(method, event) { reading.samples.is_empty() }
    }
  }

  estimated = estimate.total(outcome.trials(:plain, event)[0], outcome.elapsed_cycles)
  if estimated is :unmeasured { return estimated.shown() }
  if outcome.truth.total(event) == 0 { return "no events" }

  was_sampled = Method.all.any(method => {
    outcome.trials(method, event).any(reading => not reading.samples.is_empty())
  })

  if was_sampled { none } else { "no samples" }
}

fn labeled(label: Str, take cells: Row) -> Row {
  cells.insert(0, label)
  cells
}
