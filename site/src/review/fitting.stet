// What one of a statement's figures would have to be, if it were the wrong one.
import ../arithmetic/facts { Facts }
import ../arithmetic/room { implied }
import ../arithmetic/rounded { Rounded, sum_of }
import ../reading/statement { Role }
import ./check { Check }
import ./readings { total_to_explain }

// If a statement has two mistakes, no one figure fits all the rest. It's then fitted to those that
// the first mistake is among.
pub fn fitting_value(check: Check, role: Role) -> Rounded? {
  if given_the_rest(check.facts, role) is some(value) { return value }
  match check.verdict {
    :conflict(:percent) => given_the_rest(Facts { ..check.facts, causes: [] }, role)
    :conflict(:change) => given_the_rest(Facts { ..check.facts, percent: none, causes: [] }, role)
    else => none
  }
}

fn given_the_rest(facts: Facts, role: Role) -> Rounded? {
  match role {
    :start => implied(Facts { ..facts, start: none }, :start)
    :end => implied(Facts { ..facts, end: none }, :end)
    :change => implied(Facts { ..facts, change: none }, :change)
    :percent => implied(Facts { ..facts, percent: none }, :percent)
    :cause(index) if index < facts.causes.size => {
      others = sum_of(facts.causes[..index] + facts.causes[index + 1..])
      sum_of([try total_to_explain(facts), others.negated()])
    }
    :cause(_) => none
  }
}
