// What has to hold on each random network, without asking the plain version for the right report.

import converters { Report }

import ./plain
import ./scenarios {
  Habit, Side, check, random_scenario, scenario_count, strict_count, trusting_scenario,
}

test "a comparison that sees a difference in only one order gives the very same report" {
  scenario = random_scenario(each(0..scenario_count))
  report = check(scenario)
  for side in [Side.rising, :falling, :mixed] { expect check(scenario, side) == report }
}

test "a summary with a disagreement has suspects, or else says why not" {
  scenario = trusting_scenario(each(0..scenario_count))
  report = check(scenario)
  summary = report.summary()
  among_trusted =
    report.disagreements.filter(found => plain.untrusted(scenario, found.involved) == [])
  expect report.trusted_disagreement == among_trusted.first()
  if among_trusted.first() is some(found) {
    expect summary.contains(
      "only trusted converters:\n  {found.involved.join(", ")}\n\nDisagreements:"
    )
    expect not summary.contains("Suspects")
  } else {
    expect summary.contains("Suspects") == summary.contains("Disagreements")
    expect not summary.contains("trusted")
  }
}

test "trust changes only the explanations or why there are none, and keeps those that don't need it" {
  seed = each(0..scenario_count)
  scenario = trusting_scenario(seed)
  (before, after) = (check(random_scenario(seed)), check(scenario))
  expect Report { ..after, explanations: before.explanations, trusted_disagreement: none } == before
  expect after.is_clean() == before.is_clean()

  left = before.explanations.filter(explanation => plain.culprits(scenario, explanation).size > 0)
  if left.is_empty() {
    expect after.explanations.all(each => each.suspects.size > scenario.max_suspects)
  } else {
    expect after.explanations == left
  }
}

test "a lone converter that spoils labels is always suggested by itself, and an honest network never" {
  var scenario = random_scenario(each(0..scenario_count))
  for edit step in scenario.steps {
    step.habit = match step.may_lose.first() else "" {
      "label" => :blank
      "weight" => :add_nine
      else => :honest
    }
  }

  honest = check(scenario)
  expect honest.disagreements == [] and honest.loops == [] and honest.explanations == []

  scenario.steps[0].habit = :escape
  report = check(scenario)
  expect report.disagreements.is_empty() or report.explanations.any(explanation => {
    explanation.suspects is [only] and only.converters.has("c0")
  })
}

test "a report is never clean if a lone converter breaks a promise, whatever the others may lose" {
  var scenario = random_scenario(each(0..scenario_count))
  for edit step in scenario.steps { step.habit = :honest }

  (feature, habit) = each(("label", Habit.blank), ("weight", :add_nine))
  edit culprit = scenario.steps[0]
  culprit.may_lose.retain(name => name != feature)
  culprit.habit = habit

  // Allowances in the weight could excuse or hide a fault in it.
  if feature == "weight" {
    for edit step in scenario.steps { step.allowance = 0.0 }
  }

  expect not check(scenario).is_clean()
}

// The most that a habit changes a weight, or none if it does other harm or has no limit.
fn most_change(habit: Habit) -> F64? {
  match habit {
    :honest | :picky => 0.0
    :add_one => 1.0
    :add_nine | :round_down => 9.0
    :recover => 20.0
    :blank | :escape | :rotate | :scramble | :weigh_label | :make_nan => none
  }
}

test "every disagreement involves a converter that went beyond its allowance" {
  var scenario = random_scenario(each(strict_count..scenario_count))
  for edit step in scenario.steps {
    if most_change(step.habit) is none { step.habit = :round_down }
    if not step.may_lose.has("weight") { step.allowance = try most_change(step.habit) }
  }

  expect check(scenario).disagreements == []

  scenario.steps[0].habit = :recover
  expect check(scenario).disagreements.all(found => found.involved.has("c0"))
}
