// Looks in a statement's sentence for anything else that "The increase" might go on to be about.
import ./cause { is_naming }
import ./periods { begins_with_period, is_period_word }
import ./statement { Statement }
import ./tokens { Token, meaning_at }

pub fn has_rival(statement: Statement, sentence: [Token]) -> Bool {
  figures = statement.figures().map(((_, figure)) => figure.span)
  own = figures + statement.words.map(word => word.span)
  is_own = sentence.map(token => own.any(span => span.start == token.span.start))
  move = is_own.find(true) else panic("a statement has a figure")
  for at, token in sentence {
    is_rival = if is_own[at] {
      has_reason_as_subject(sentence, at)
    } else {
      is_other_move(token, statement)
        or starts_reason(sentence, at, at > move)
        or starts_second_clause(sentence, at, at > move)
        or compares_with_plan(sentence, at, at > move)
    }

    if is_rival { return true }
  }

  is_about_growth_rate(statement, sentence)
}

// The number in "across 12 stores" is no amount beside money, but it is beside a headcount.
fn is_other_move(token: Token, statement: Statement) -> Bool {
  match token.meaning {
    :figure(figure) => (figure.unit, figure.scale, figure.currency) != (:count, :unit, "")
      or statement.figures().any(((_, own)) => own.unit == :count)
    :direction(_) | :contributed | :subtracted => true
    else => token.text is "doubled" | "tripled" | "halved" | "increases" | "decreases" | "declines"
  }
}

// As in "Wages cut profit to $10m", but not "We cut costs to $2m".
fn has_reason_as_subject(sentence: [Token], at: Int) -> Bool {
  sentence[at].meaning is not :direction(_) | :figure(_)
    and not sentence[..at].any(token => token.text is "we" | "company" | "group")
}

// Inside a subject such as "profit after tax" or "return on sales", most of these give no reason.
pub fn starts_reason(sentence: [Token], at: Int, follows_move: Bool) -> Bool {
  (token, rest) = (sentence[at], sentence[at + 1..])
  if token.meaning is :because or token.text is "drove" | "pushed" | "took" | "brought" {
    return true
  }

  if not follows_move and at > 0 and meaning_at(sentence, at - 1) is not :bullet { return false }
  match token.meaning {
    :including | :comprising => true
    :offset => token.text != "net"
    :side_clause if token.text == "as" =>
      meaning_at(rest, 0) is not :of | :to | :basis(:plan) and rest.get(1)?.text != "percentage"
    :side_clause => token.text != "excluding"
    :by | :from => not leads_to_figure(rest) and not begins_with_basis(rest)
    _ if token.text == "on" => not begins_with_basis(rest)
    else => token.text is "amid" | "following" | "given" | "through" | "result" | "related"
  }
}

// As in "on last year", "from 2025 levels" and "on a reported basis".
fn begins_with_basis(tokens: [Token]) -> Bool {
  begins_with_period(tokens)
    or tokens[..min(3, tokens.size)].any(token => token.text == "basis")
    or (tokens.get(1)?.text is some("level" | "levels") and is_period_word(tokens[0]))
}

// As in "from a record $4.6m" and "from last year's loss of $2m".
fn leads_to_figure(tokens: [Token]) -> Bool {
  next =
    tokens.first_where(token => token.meaning is not :filler | :basis(_) | :loss | :profit | :of)
  next?.is_figure() else false
}

// Its verb may be one that the page doesn't know, as in "…, and wages ballooned". The "and" in "in
// Europe and Asia" only joins two names.
fn starts_second_clause(sentence: [Token], at: Int, follows_move: Bool) -> Bool {
  match sentence[at].meaning {
    :semicolon => true
    :contrast =>
      sentence[at].text is not "however" | "meanwhile" and (at > 0 or sentence[at].text != "but")
    :joiner if follows_move => not is_naming(sentence[at - 1]) or is_period_word(sentence[at - 1])
    :joiner => sentence[..at].any(token => token.meaning is :was)
    :colon => follows_move and sentence.get(at + 1) is some(next) and is_naming(next)
    else => false
  }
}

// "Pension plan costs fell", "Guidance rose" and "as expected" compare with nothing.
fn compares_with_plan(sentence: [Token], at: Int, follows_move: Bool) -> Bool {
  is_plan = sentence[at].meaning is :basis(:plan)
    or sentence[at].text is "actual" | "actuals" | "budgets" | "plans" | "forecasts" | "forecasted"
      | "guided" | "projected" | "projection" | "projections" | "targets"
  is_in_subject = sentence.get(at + 1) is some(next) and (is_naming(next) or next.is_verb())
  is_compared = follows_move
    or not is_in_subject
    or sentence[..at].any(token => token.meaning is :versus or token.text == "relative")
  is_plan and is_compared and sentence.get(at - 1)?.text != "as"
}

// As in "Growth was 8%, down from 12%" and "Sales grew 8% versus 12%", but not "Sales were $4.6m
// versus $4.1m, growth of 12%".
fn is_about_growth_rate(statement: Statement, sentence: [Token]) -> Bool {
  if statement.level()?.unit is some(:money | :count) { return false }
  compares_percentages =
    statement.start is not none and statement.end is none and statement.percent is not none
  (compares_percentages and not statement.says_from)
    or sentence.any(
      token => token.text is "growth" | "inflation" | "cagr" | "slowed" | "accelerated"
    )
}
