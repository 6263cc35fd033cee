// Looks for an amount that may be the start or the end that a move lacks, in words that the page
// doesn't know. Where it's in doubt the amount counts, since that only costs an "Adds up".
import ../arithmetic/rounded { one }
import ../values/outline { outline_of }
import ./amounts { amount_end }
import ./cause { is_naming }
import ./clauses { is_pause }
import ./cues { is_for_others, is_per_share }
import ./measure { is_measure_word, is_noun, is_preposition }
import ./periods { begins_with_period, is_part_of_date, is_period_word }
import ./recap { is_cue }
import ./rivals { starts_reason }
import ./span { Span }
import ./statement { Statement }
import ./tokens { Token, meaning_at, tokens_of }

// These are all of one passage's statements.
pub fn note_skipped(edit statements: List<Statement>, tokens: [Token], text: Str) {
  own = statements.flat_map(statement => statement.figures().map(((_, figure)) => figure.span))
  unread = statements.map(statement => without(amounts_after(statement, tokens, text), own))
  if unread.all(amounts => amounts.is_empty()) { return }
  in_shares = amounts_in_shares(text)
  for index, edit statement in statements {
    statement.skipped = without(unread[index], in_shares).first()
  }
}

fn without(amounts: [Span], tinted: [Span]) -> List<Span> {
  amounts.filter(amount => not tinted.any(span => span.overlaps(amount)))
}

fn amounts_in_shares(text: Str) -> List<Span> {
  var spans = List<Span>()
  for share in outline_of(text).shares {
    for source in [share.part, share.base] {
      if source is :own(amount) { spans.push(amount.figure.span) }
    }
  }

  spans
}

// Those that follow the move, in any sentence that has one of its figures, before a reason or a new
// subject.
fn amounts_after(statement: Statement, tokens: [Token], text: Str) -> List<Span> {
  if statement.start is not none and statement.end is not none { return [] }
  figures = statement.figures()
    .filter(((role, _)) => role is not :cause(_))
    .map(((_, figure)) => figure.span.start)
  starts = figures + statement.words.map(word => word.span.start)
  (some(first), some(last)) = (starts.min(), starts.max()) else return []
  first_cause = statement.figure(:cause(0))?.span.start
  var amounts = List<Span>(), is_looking = true
  for at in tokens.partition_point(token => token.span.start <= first)..tokens.size {
    span = tokens[at].span
    if figures.has(span.start) {
      is_looking = true
    } else if not is_looking {
      if span.start > last { break }
    } else if tokens[at].meaning is :stop
        or first_cause == some(span.start)
        or gives_reason(tokens, at)
        or starts_subject(tokens, at, text) {
      is_looking = false
    } else if amount_end(tokens, at, text) is some(next)
        and not is_left_out(statement, tokens, at) {
      amounts.push(span.through(tokens[next - 1].span))
    }
  }

  amounts
}

// Some of the words that may give a reason can also lead to a start.
fn gives_reason(tokens: [Token], at: Int) -> Bool {
  (token, rest) = (tokens[at], tokens[at + 1..])
  next = rest.first()?.text else ""
  match token.text {
    "from" | "which" | "that" | "result" | "results" => false
    "by" => next.ends_with("ing")
    "when" => meaning_at(rest, 0) is not :versus
    "with" => not tokens[max(at - 2, 0)..at].any(may_compare)
    "as" => not is_part_of_date(tokens, at)
      and token.meaning is :side_clause | :because
      and meaning_at(rest, 0) is not :versus | :basis(_)
      and next is not "reported" | "restated" | "adjusted" | "previously" | "opposed"
    "on" if ends_at_figure(rest) => false
    "after" | "through" | "following" =>
      next is not "tax" | "taxes" and not begins_with_period(rest)
    else => starts_reason(tokens, at, true) or is_cue(token)
  }
}

// As in "on a restated $4.6m", but not "on a $2.0m contract" or "on sales of $9m".
fn ends_at_figure(tokens: [Token]) -> Bool {
  at = tokens.find_where(token => token.meaning is not :other | :filler | :basis(_))
    else return false
  goes_on = tokens.get(at + 1) is some(next) and (is_naming(next) or next.meaning is :of)
  tokens[at].is_figure() and not goes_on
}

// As in "…, and costs were", but not "in Europe and Asia" or "…, but below last year's".
fn starts_subject(tokens: [Token], at: Int, text: Str) -> Bool {
  link = tokens[at].meaning
  if link is not :comma | :colon | :joiner | :contrast | :semicolon { return false }
  rest = tokens[at + 1..]
  size = rest.find_where(token => is_pause(token) or token.is_figure() or token.text == "(")
    else rest.size
  phrase = rest[..size]
  verb = phrase.find_where(token => token.is_verb() or token.meaning is :was)
  name = phrase[..verb else size].filter(
    token => token.meaning is not :filler and not is_period_word(token)
  )
  if name.is_empty() or name.any(may_compare) { return false }
  if name[0].text is "we" | "they" or (verb is not none and name.any(is_measure_word)) {
    return true
  }

  if not is_noun(name[0]) or not is_naming(name[0]) or is_preposition(name[0], text) {
    return false
  }

  // Its verb may be unknown or come later, as in "costs stayed at" and "costs of $3.0m were".
  may_have_verb = meaning_at(rest, size + 1) is :was
    or name[1..].any(token => token.text.ends_with("ed") or token.text is "came" | "stood" | "held")
  is_parted = link is :contrast | :semicolon
    or (link is :joiner and (not is_naming(tokens[at - 1]) or is_period_word(tokens[at - 1])))
  verb is not none or (is_parted and may_have_verb and not name[0].text.ends_with("'s"))
}

fn may_compare(token: Token) -> Bool {
  token.meaning is :versus
    or token.text is "compares" | "comparison" | "contrast" | "contrasts" | "line" | "above"
      | "below" | "ahead" | "behind" | "short" | "previously"
}

// Whether it's per share, for peers or a plan, or already taken off.
fn is_left_out(statement: Statement, tokens: [Token], at: Int) -> Bool {
  first = tokens[..at].find_last_where(token => is_pause(token) or token.is_figure()) else 0
  lead = tokens[first..at]
  if tokens[at].meaning is :figure(figure) and is_per_share(figure, tokens) {
    return lead.any(token => token.meaning is :also_called) or not may_be_per_share(statement)
  }

  // After these, a figure is the start or the end whatever it's for.
  if lead.any(token => token.meaning is :from or token.text == "to") { return false }
  is_for_others(tokens, at)
    or (lead[0].meaning is :offset and lead[0].text == "net")
    or (tokens[first..min(at + 2, tokens.size)].any(is_plan) and not is_about_plan(statement))
}

fn may_be_per_share(statement: Statement) -> Bool {
  statement.figures().all(((_, figure)) => figure.value < 1000 * one)
}

fn is_plan(token: Token) -> Bool { token.meaning is :basis(:plan) }

fn is_about_plan(statement: Statement) -> Bool { tokens_of(statement.subject).any(is_plan) }
