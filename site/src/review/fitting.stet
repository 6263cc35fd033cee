// What one of a statement's figures would have to be, if it were the wrong one.
import ../arithmetic/facts { Facts }
import ../arithmetic/room { Quantity, implied }
import ../arithmetic/rounded { Rounded, sum_of }
import ../arithmetic/verdict { repeats_passed }
import ../reading/statement { Role }
import ./check { Check }
import ./readings { total_to_explain }

// If a statement has two mistakes, no one figure fits all the rest. It's then fitted to those that
// the first mistake is among.
pub fn fitting_value(check: Check, role: Role) -> Rounded? {
  if given_the_rest(check.facts, role) is some(value) { return value }
  early = Facts { ..check.facts, repeats: [], causes: [] }
  match check.verdict {
    :conflict(:repeat) => given_the_rest(
      Facts { ..early, repeats: check.facts.repeats[..=repeats_passed(check.facts)] },
      role,
    )
    :conflict(:percent) => given_the_rest(early, role)
    :conflict(:change) => given_the_rest(Facts { ..early, percent: none }, role)
    else => none
  }
}

fn given_the_rest(facts: Facts, role: Role) -> Rounded? {
  match role {
    :start => implied(Facts { ..facts, start: none }, :start)
    :end => implied(Facts { ..facts, end: none }, :end)
    :change => implied(Facts { ..facts, change: none }, :change)
    :percent => implied(Facts { ..facts, percent: none }, :percent)
    :repeat(index) => {
      quantity: Quantity = if (try facts.repeats.get(index)).is_percent {
        :percent
      } else {
        :change
      }

      others = facts.repeats[..index] + facts.repeats[index + 1..]
      implied(Facts { ..facts, repeats: others }, quantity)
    }
    :cause(index) if index < facts.causes.size => {
      others = sum_of(facts.causes[..index] + facts.causes[index + 1..])
      sum_of([try total_to_explain(facts), others.negated()])
    }
    :cause(_) => none
  }
}
