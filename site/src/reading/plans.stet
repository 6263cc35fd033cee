// The words for a plan. Each question here adds to the words of the one that it calls.
import ./tokens { Token }

// Just those that the vocabulary has as a basis, such as "budget" and "guidance".
pub fn is_plan_basis(token: Token) -> Bool { token.meaning is :basis(:plan) }

fn is_plan_word(token: Token) -> Bool {
  is_plan_basis(token)
    or token.text is "budgets" | "plans" | "forecasts" | "forecasted" | "targets" | "guided"
      | "projected" | "projection" | "projections"
}

// A figure beside one of these may not be what happened.
pub fn is_plan_or_estimate(token: Token) -> Bool {
  is_plan_word(token) or token.text is "targeted" | "anticipated" | "estimated" | "goal"
}

// "Actuals" are only called that beside a plan, so either word may be half of a comparison.
pub fn is_plan_or_actual(token: Token) -> Bool {
  is_plan_word(token) or token.text is "actual" | "actuals"
}
