// Looks in a statement's sentence for anything else that "The increase" might go on to be about.
import ./cause { is_naming }
import ./new_statements { may_start_clause }
import ./plans { is_plan_or_actual }
import ./reasons { may_begin_reason }
import ./statement { Statement }
import ./tokens { Token }

pub fn has_rival(statement: Statement, sentence: [Token]) -> Bool {
  figures = statement.figures().map(((_, figure)) => figure.span)
  own = figures + statement.words.map(word => word.span)
  is_own = sentence.map(token => own.any(span => span.start == token.span.start))
  move = is_own.find(true) else panic("a statement has a figure")
  for at, token in sentence {
    is_rival = if is_own[at] {
      has_reason_as_subject(sentence, at)
    } else {
      is_other_move(token, statement)
        or may_begin_reason(sentence, at, at > move)
        or may_start_clause(sentence, at, at > move)
        or compares_with_plan(sentence, at, at > move)
    }

    if is_rival { return true }
  }

  is_about_growth_rate(statement, sentence)
}

// The number in "across 12 stores" is no amount beside money, but it is beside a headcount.
fn is_other_move(token: Token, statement: Statement) -> Bool {
  match token.meaning {
    :figure(figure) => (figure.unit, figure.scale, figure.currency) != (:count, :unit, "")
      or statement.figures().any(((_, own)) => own.unit == :count)
    :direction(_) | :contributed | :subtracted => true
    else => token.text is "doubled" | "tripled" | "halved" | "increases" | "decreases" | "declines"
  }
}

// As in "Wages cut profit to $10m", but not "We cut costs to $2m".
fn has_reason_as_subject(sentence: [Token], at: Int) -> Bool {
  sentence[at].meaning is not :direction(_) | :figure(_)
    and not sentence[..at].any(token => token.text is "we" | "company" | "group")
}

// "Pension plan costs fell", "Guidance rose" and "as expected" compare with nothing.
fn compares_with_plan(sentence: [Token], at: Int, follows_move: Bool) -> Bool {
  if not is_plan_or_actual(sentence[at]) { return false }
  is_in_subject = sentence.get(at + 1) is some(next) and (is_naming(next) or next.is_verb())
  is_compared = follows_move
    or not is_in_subject
    or sentence[..at].any(token => token.meaning is :versus or token.text == "relative")
  is_compared and sentence.get(at - 1)?.text != "as"
}

// As in "Growth was 8%, down from 12%" and "Sales grew 8% versus 12%", but not "Sales were $4.6m
// versus $4.1m, growth of 12%".
fn is_about_growth_rate(statement: Statement, sentence: [Token]) -> Bool {
  if statement.level()?.unit is some(:money | :count) { return false }
  compares_percentages =
    statement.start is not none and statement.end is none and statement.percent is not none
  (compares_percentages and not statement.says_from)
    or sentence.any(
      token => token.text is "growth" | "inflation" | "cagr" | "slowed" | "accelerated"
    )
}
