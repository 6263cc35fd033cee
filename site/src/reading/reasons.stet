// Tells whether a word begins a reason. The three answers differ in the words that they count.
//
// - `introduces_causes` goes by the word alone, and only counts one that causes always follow.
// - `may_begin_reason` also counts "on", "as", "from" and the like, going by the words around them.
// - `begins_reason_not_start` counts what either does, but for those that could lead to a start.
import ./cause { is_naming }
import ./new_statements { may_compare }
import ./periods { begins_with_period, is_part_of_date, is_period_word }
import ./tokens { Token, meaning_at }

// The page only reads a list after some of these, but they all give causes.
pub fn introduces_causes(token: Token) -> Bool {
  token.meaning is :because | :including | :comprising
    or token.text is "result" | "results" | "resulted" | "related" | "relates" | "came" | "comes"
      | "stemmed" | "stems" | "arose" | "reflect" | "attributed" | "fueled" | "fuelled"
      | "supported" | "aided" | "boosted"
}

// Inside a subject such as "profit after tax" or "return on sales", most of these give no reason.
pub fn may_begin_reason(sentence: [Token], at: Int, follows_move: Bool) -> Bool {
  (token, rest) = (sentence[at], sentence[at + 1..])
  if token.meaning is :because or token.text is "drove" | "pushed" | "took" | "brought" {
    return true
  }

  if not follows_move and at > 0 and meaning_at(sentence, at - 1) is not :bullet { return false }
  match token.meaning {
    :including | :comprising => true
    :offset => token.text != "net"
    :side_clause if token.text == "as" =>
      meaning_at(rest, 0) is not :of | :to | :basis(:plan) and rest.get(1)?.text != "percentage"
    :side_clause => token.text != "excluding"
    :by | :from => not leads_to_figure(rest) and not begins_with_basis(rest)
    _ if token.text == "on" => not begins_with_basis(rest)
    else => token.text is "amid" | "following" | "given" | "through" | "result" | "related"
  }
}

// As in "on last year", "from 2025 levels" and "on a reported basis".
fn begins_with_basis(tokens: [Token]) -> Bool {
  begins_with_period(tokens)
    or tokens[..min(3, tokens.size)].any(token => token.text == "basis")
    or (tokens.get(1)?.text is some("level" | "levels") and is_period_word(tokens[0]))
}

// As in "from a record $4.6m" and "from last year's loss of $2m".
fn leads_to_figure(tokens: [Token]) -> Bool {
  next =
    tokens.first_where(token => token.meaning is not :filler | :basis(_) | :loss | :profit | :of)
  next?.is_figure() else false
}

// The word follows a move. "From a restated $4.6m" and "as reported last year" may give its start.
pub fn begins_reason_not_start(tokens: [Token], at: Int) -> Bool {
  (token, rest) = (tokens[at], tokens[at + 1..])
  next = rest.first()?.text else ""
  match token.text {
    "from" | "which" | "that" | "result" | "results" => false
    "by" => next.ends_with("ing")
    "when" => meaning_at(rest, 0) is not :versus
    "with" => not tokens[max(at - 2, 0)..at].any(may_compare)
    "as" => not is_part_of_date(tokens, at)
      and token.meaning is :side_clause | :because
      and meaning_at(rest, 0) is not :versus | :basis(_)
      and next is not "reported" | "restated" | "adjusted" | "previously" | "opposed"
    "on" if ends_at_figure(rest) => false
    "after" | "through" | "following" =>
      next is not "tax" | "taxes" and not begins_with_period(rest)
    else => may_begin_reason(tokens, at, true) or introduces_causes(token)
  }
}

// As in "on a restated $4.6m", but not "on a $2.0m contract" or "on sales of $9m".
fn ends_at_figure(tokens: [Token]) -> Bool {
  at = tokens.find_where(token => token.meaning is not :other | :filler | :basis(_))
    else return false
  goes_on = tokens.get(at + 1) is some(next) and (is_naming(next) or next.meaning is :of)
  tokens[at].is_figure() and not goes_on
}
