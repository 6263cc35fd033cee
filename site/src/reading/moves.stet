// Reads the move that one clause tells of, as a statement with no causes yet.
import ./clauses { Clause, Word, is_pause }
import ./cues { wording_at }
import ./figure { Figure }
import ./levels { levels_of }
import ./measure { Measure, names_a_loss }
import ./recap { Recap }
import ./remarks { remarks_in }
import ./statement { Statement }
import ./tokens { Token }

// The words and figures of the `recaps`, in the sentences after the clause, are read as its own.
pub fn statement_of(
  clause: Clause,
  measure: Measure,
  tokens: [Token],
  text: Str,
  recaps: [Recap] = [],
) -> Statement? {
  if not clause.has_figure { return none }
  own = tokens[clause.first..clause.next]
  opening = try own.first_where(token => not is_pause(token))
  subject = subject_of(clause, tokens)
  remarks = remarks_in(clause, own)
  said = clause.words + remarks.filter(remark => remark.is_about_move).map(remark => remark.word)
  recapped = recaps.filter_map(recap => recap.word)

  // A recap's word has a say in how the figures are read, as the clause's own words do.
  all_words = said + recapped
  levels = levels_of(clause, measure, is_about_loss(measure, subject, all_words), all_words, own)
  var statement = Statement {
    span: opening.span.through(own[own.size - 1].span),
    subject: as_written(subject, text),
    words: levels.directed(said, clause, measure, text),
    start: levels.start,
    end: levels.end,
    bare_start: levels.bare_start,
    is_by_size: levels.motion == :by_size,
    has_negative_costs: levels.has_negative_costs,
    is_about_revenue: measure.is_revenue and not may_end_at_price(clause, own),
    says_from: own.any(token => token.meaning is :from),
    says_to: own.any(token => token.meaning is :to and token.text == "to"),
  }

  for change in clause.changes { add_change(edit statement, change, own, text) }

  // A recap's word is known to be about this move, so it's only added once the strays have gone.
  drop_stray_words(edit statement)
  add_recap_words(edit statement, levels.directed(recapped, clause, measure, text), clause, own)
  for figure in recaps.flat_map(recap => recap.figures) {
    add_again(edit statement, figure, own, text)
  }

  // By itself, a cost in brackets may be either a charge or a credit.
  has_one_level = (statement.start is none) != (statement.end is none)
  may_be_cost = measure.may_be_cost and not levels.is_about_loss
  if statement.has_negative_costs and (has_one_level or may_be_cost) {
    leave_way_open(edit statement)
  }

  // A remark that may be about something else is tinted, but is never given a direction.
  for remark in remarks {
    if not remark.is_about_move { statement.words.push(remark.word) }
  }

  statement.words.sort_by(word => word.span.start)
  statement
}

// The words that lead up to the first verb or figure, back as far as a comma.
fn subject_of(clause: Clause, tokens: [Token]) -> List<Token> {
  var next = clause.first
  while tokens[next].meaning is not :figure(_) | :was and wording_at(tokens, next) is none {
    next += 1
  }

  while next > clause.first
      and tokens[next - 1].meaning is not :other | :loss | :profit | :direction(_) {
    next -= 1
  }

  var first = next
  while first > clause.first and tokens[first - 1].meaning is not :comma | :colon { first -= 1 }
  while first < next and (is_pause(tokens[first]) or tokens[first].meaning is :by | :to) {
    first += 1
  }

  tokens[first..next]
}

fn as_written(words: [Token], text: Str) -> Text {
  first = words.first() else return ""
  first.span.through(words[words.size - 1].span).text_in(text)
}

// Where the deciding word says which way is better, it has to give the figures their sign too.
fn is_about_loss(measure: Measure, subject: [Token], words: [Word]) -> Bool {
  if measure.better is not none and words.any(word => word.has_merit()) {
    measure.is_loss
  } else {
    measure.names_loss or names_a_loss(subject)
  }
}

// In "Sales rose $50m at $20 per unit", the second figure isn't what sales came to.
fn may_end_at_price(clause: Clause, own: [Token]) -> Bool {
  end = clause.end?.figure else return false
  cue = own.last_where(token => token.span.end <= end.span.start)
  end.scale is :hundredth | :unit and cue?.text == "at"
}

fn add_change(edit statement: Statement, change: Figure, own: [Token], text: Str) {
  if change.unit == :percent {
    if statement.percent is none { statement.percent = change }
    return
  }

  level = statement.level() else change
  is_index_points = level.unit == :count
    and change.scale == :unit
    and not change.span.text_in(text).contains("percent")
  if change.is_like(level)
      or (change.unit == :points and (level.unit == :percent or is_index_points)) {
    if statement.change is none { statement.change = change }
  } else if change.unit == :points {
    // Money doesn't move by points, so this is a misnamed percentage, unless there's a rate nearby.
    has_rate = own.any(token => token.meaning is :figure(figure) and figure.unit == :percent)
    if not has_rate and statement.start is not none and statement.end is not none {
      statement.percent = change
    }
  } else if level.unit == :percent {
    // In "Costs rose $1m to 30% of sales from 32%", it isn't the rate that rose.
    (statement.start, statement.bare_start, statement.end, statement.change) =
      (none, none, none, change)
  }
}

// A rise and a fall are left alone unless there's a start and an end to say which is right.
fn drop_stray_words(edit statement: Statement) {
  if statement.start is not none and statement.end is not none { return }
  directions = statement.words.filter_map(word => word.wording.direction)
  if directions.has(:rise) and directions.has(:fall) {
    for edit word in statement.words {
      if word.has_merit() { word.wording.direction = none }
    }
  }

  direction = statement.direction()
  statement.words.retain(
    word => word.wording.direction == direction or word.is_flat() or word.has_merit()
  )
}

fn add_recap_words(edit statement: Statement, words: [Word], clause: Clause, own: [Token]) {
  last = words.last() else return
  statement.has_unread_verb = statement.words.is_empty()
    and statement.has_unchecked_word()
    and not ends_after_was(clause, own)
  statement.span = statement.span.through(last.span)
  statement.words.extend(words)
}

// "Sales reached $4.6m from $4.1m" has no other verb that could say which way they went.
fn ends_after_was(clause: Clause, own: [Token]) -> Bool {
  end = clause.end?.figure else return false
  own.last_where(token => token.span.end <= end.span.start)?.meaning is some(:was)
}

// A figure from a later sentence is a repeat if the statement already has one of its kind.
fn add_again(edit statement: Statement, figure: Figure, own: [Token], text: Str) {
  statement.span.end = max(statement.span.end, figure.span.end)
  if [statement.change, statement.percent].any(earlier => earlier?.is_like(figure) else false) {
    statement.repeats.push(figure)
  } else {
    add_change(edit statement, figure, own, text)
  }
}

// Its figures may then have moved either way. They're flat or not whichever it is.
fn leave_way_open(edit statement: Statement) {
  for edit word in statement.words {
    if not word.is_flat() { word.wording.direction = none }
  }
}
