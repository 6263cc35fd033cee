// Looks for an amount that may be the start or the end that a move lacks, in words that the page
// doesn't know. Where it's in doubt the amount counts, since that only costs an "Adds up".
import ../arithmetic/rounded { one }
import ./amounts { amount_end }
import ./clauses { is_pause }
import ./cues { is_for_others, is_per_share }
import ./new_statements { surely_starts_clause }
import ./plans { is_plan_basis }
import ./reasons { begins_reason_not_start }
import ./span { Span }
import ./statement { Statement }
import ./tokens { Token, tokens_of }

// For each of a passage's statements, the amounts after it that none of them has given a part.
pub fn unread_amounts(statements: [Statement], tokens: [Token], text: Str) -> List<List<Span>> {
  own = statements.flat_map(statement => statement.figures().map(((_, figure)) => figure.span))
  statements.map(statement => apart_from(amounts_after(statement, tokens, text), own))
}

pub fn apart_from(amounts: [Span], tinted: [Span]) -> List<Span> {
  amounts.filter(amount => not tinted.any(span => span.overlaps(amount)))
}

// Those that follow the move, in any sentence that has one of its figures, before a reason or a new
// subject.
fn amounts_after(statement: Statement, tokens: [Token], text: Str) -> List<Span> {
  if statement.start is not none and statement.end is not none { return [] }
  figures = statement.figures()
    .filter(((role, _)) => role is not :cause(_))
    .map(((_, figure)) => figure.span.start)
  starts = figures + statement.words.map(word => word.span.start)
  (some(first), some(last)) = (starts.min(), starts.max()) else return []
  first_cause = statement.figure(:cause(0))?.span.start
  var amounts = List<Span>(), is_looking = true
  for at in tokens.partition_point(token => token.span.start <= first)..tokens.size {
    span = tokens[at].span
    if figures.has(span.start) {
      is_looking = true
    } else if not is_looking {
      if span.start > last { break }
    } else if tokens[at].meaning is :stop
        or first_cause == some(span.start)
        or begins_reason_not_start(tokens, at)
        or surely_starts_clause(tokens, at, text) {
      is_looking = false
    } else if amount_end(tokens, at, text) is some(next)
        and not is_left_out(statement, tokens, at) {
      amounts.push(span.through(tokens[next - 1].span))
    }
  }

  amounts
}

// Whether it's per share, for peers or a plan, or already taken off.
fn is_left_out(statement: Statement, tokens: [Token], at: Int) -> Bool {
  first = tokens[..at].find_last_where(token => is_pause(token) or token.is_figure()) else 0
  lead = tokens[first..at]
  if tokens[at].meaning is :figure(figure) and is_per_share(figure, tokens) {
    return lead.any(token => token.meaning is :also_called) or not may_be_per_share(statement)
  }

  // After these, a figure is the start or the end whatever it's for.
  if lead.any(token => token.meaning is :from or token.text == "to") { return false }
  is_for_others(tokens, at)
    or (lead[0].meaning is :offset and lead[0].text == "net")
    or (tokens[first..min(at + 2, tokens.size)].any(is_plan_basis) and not is_about_plan(statement))
}

fn may_be_per_share(statement: Statement) -> Bool {
  statement.figures().all(((_, figure)) => figure.value < 1000 * one)
}

fn is_about_plan(statement: Statement) -> Bool { tokens_of(statement.subject).any(is_plan_basis) }
