// What one clause says about one move.
import ../arithmetic/facts { Direction }
import ./cause { Cause }
import ./causes { Causes }
import ./clauses { Clause, Level, Word, is_pause }
import ./cues { is_per_share, wording_at }
import ./figure { Figure }
import ./measure { Measure, names_a_loss }
import ./recap { Recap }
import ./remarks { remarks_in }
import ./span { Span }
import ./tokens { Token }

pub type Role = start | end | change | percent | repeat(Int) | cause(Int)

// In one that `is_by_size`, a start and an end that are negative have lost their signs. They're
// losses, unless it `has_negative_costs`, as an income statement does. One that `says_from` tells
// of a move, and doesn't just set two figures side by side, and one that `says_to` has a verb for
// that move. If its start was given the end's scale word, `bare_start` is that start as it stands.
// One `is_about_revenue` if its deciding word is revenue or sales. One that `has_unread_verb` has a
// word only from the sentence that explains it. Its `repeats` give its change or its percentage
// again, in a later sentence. If it lacks a start or an end, `skipped` is an amount after it that
// was given no part.
pub data Statement {
  span: Span,
  subject: Text,
  words: List<Word>,
  start: Figure? = none,
  bare_start: Figure? = none,
  end: Figure? = none,
  change: Figure? = none,
  percent: Figure? = none,
  repeats: List<Figure> = [],
  causes: Causes? = none,
  is_by_size: Bool = false,
  has_negative_costs: Bool = false,
  says_from: Bool = false,
  says_to: Bool = false,
  is_about_revenue: Bool = false,
  has_unread_verb: Bool = false,
  skipped: Span? = none,
}

pub spec fn figure_in(statement: Statement, role: Role) -> Figure? {
  match role {
    :start => statement.start
    :end => statement.end
    :change => statement.change
    :percent => statement.percent
    :repeat(index) => statement.repeats.get(index)
    :cause(index) => (try statement.causes).items.get(index)?.figure
  }
}

pub fn Statement.figure(self, role: Role) -> Figure? {
  claim result == figure_in(self, role)

  match role {
    :start => @start
    :end => @end
    :change => @change
    :percent => @percent
    :repeat(index) => @repeats.get(index)
    :cause(index) => @listed().get(index)?.figure
  }
}

pub fn Statement.figures(self) -> List<(Role, Figure)> {
  claim every (role, figure) in result { figure_in(self, role) == some(figure) }
  claim every role: Role {
    if figure_in(self, role) is some(figure) { result.has((role, figure)) }
  }

  @roles().filter_map(role => @figure(role).map(figure => (role, figure)))
}

fn Statement.roles(self) -> List<Role> {
  claim every role: Role {
    if figure_in(self, role) is not none { result.has(role) }
  }

  own: List<Role> = [:start, :end, :change, :percent]
  repeats = List.filled_by(@repeats.size, index => Role.repeat(index))
  causes = List.filled_by(@listed().size, index => Role.cause(index))

  prove every role: Role {
    if role is :repeat(index) and 0 <= index < repeats.size { repeats[index] == role }
  }

  prove every role: Role {
    if role is :cause(index) and 0 <= index < causes.size { causes[index] == role }
  }

  own + repeats + causes
}

pub fn Statement.listed(self) -> List<Cause> { @causes?.items else [] }

// The way that its words say it moved. "Flat, up 0.2%" is a rise.
pub fn Statement.direction(self) -> Direction? {
  said = @words.filter_map(word => word.wording.direction)
  said.first_where(direction => direction != :flat) else try said.first()
}

// Whether it says which way things went, in a word that can't be held to its figures. A move with
// no word and no sign must have a verb that wasn't read.
pub fn Statement.has_unchecked_word(self) -> Bool {
  if @words.is_empty() {
    moves = [@change, @percent].filter_map(figure => figure)
    return (@says_from or not moves.is_empty()) and moves.all(move => move.sign == :unsigned)
  }

  @has_unread_verb
    or @words.any(
      word => word.wording.direction is none and (word.has_merit() or word.wording.opposite != "")
    )
}

// "Cash was $4m" is only a figure, with no move to check, even if a reason follows.
pub fn Statement.says_enough(self) -> Bool {
  own_figures = @figures().size - @listed().size
  needs_one = not @words.is_empty() or (@causes?.may_be_parts else false)
  own_figures >= if needs_one { 1 } else { 2 }
}

// Causes are only taken if they're all points, or all amounts of what moved. Points are never parts
// of an amount.
pub fn Statement.explain(edit self, causes: Causes) {
  figures = causes.items.map(cause => cause.figure)
  amounts = figures + [@level(), @change].filter_map(figure => figure)
  are_points = figures.all(figure => figure.unit is :points | :percent)
  if are_points or amounts.all(figure => figure.is_like(amounts[0])) {
    is_amount = @level()?.unit is some(:money | :count)
    @causes = Causes {
      ..causes,
      may_be_parts: causes.may_be_parts and not (are_points and is_amount),
    }

    @span = @span.through(causes.span)
  }
}

// In "Profit rose $0.05 per share to $4.6m", the change isn't that of the other figures.
pub fn Statement.drop_moves_per_share(edit self, tokens: [Token]) {
  if not @figures().any(((_, figure)) => figure.has_scale_word()) { return }
  if @change is some(change) and is_per_share(change, tokens) { @change = none }
  if @percent is some(percent) and is_per_share(percent, tokens) { @percent = none }
  kept = [@change, @percent].filter_map(figure => figure)
  @repeats.retain(repeat => kept.any(figure => figure.is_like(repeat)))
}

// The end if there is one, or else the start.
pub fn Statement.level(self) -> Figure? {
  if @end is none { @start } else { @end }
}

// The start in "from $500 to $100k" may or may not be in thousands. Money shares "million" or a
// larger word for certain.
pub fn Statement.is_unsure_of_shared_scale(self) -> Bool {
  @bare_start is not none
    and @start is some(start)
    and (start.unit != :money or start.scale == :thousand)
}

// Whether the thing that moved is a percentage itself, as a margin is.
pub fn Statement.is_about_rate(self) -> Bool { @level()?.unit == some(:percent) }

// The words and figures of the `recaps`, in the sentences after the clause, are read as its own.
pub fn statement_of(
  clause: Clause,
  measure: Measure,
  tokens: [Token],
  text: Str,
  recaps: [Recap] = [],
) -> Statement? {
  if not clause.has_figure { return none }
  own = tokens[clause.first..clause.next]
  subject = subject_of(clause, tokens)
  opening = try own.first_where(token => not is_pause(token))
  var statement = Statement {
    span: opening.span.through(own[own.size - 1].span),
    subject: if subject is [first, ..] {
      first.span.through(subject[subject.size - 1].span).text_in(text)
    } else {
      ""
    },
    words: clause.words,
    says_from: own.any(token => token.meaning is :from),
    says_to: own.any(token => token.meaning is :to and token.text == "to"),
    is_about_revenue: measure.is_revenue and not may_end_at_price(clause, own),
  }

  remarks = remarks_in(clause, own)
  for remark in remarks {
    if remark.is_about_move { statement.words.push(remark.word) }
  }

  recap_words = recaps.filter_map(recap => recap.word)
  for word in recap_words {
    statement.words.push(word)
    statement.span = statement.span.through(word.span)
  }

  // Where the deciding word says which way is better, it has to give the figures their sign too.
  is_about_loss = if measure.better is not none and statement.words.any(word => word.has_merit()) {
    measure.is_loss
  } else {
    measure.names_loss or names_a_loss(subject)
  }

  may_be_cost = measure.may_be_cost and not is_about_loss
  statement.set_levels(clause, is_about_loss, measure.is_cost or may_be_cost, own, text)
  statement.direct_merits(statement.better_way(clause, measure))
  for change in clause.changes { statement.add_change(change, own, text) }

  // A recap's word is known to be about this move, so it's never a stray.
  own_words = statement.words.size - recap_words.size
  recapped: List<Word> = statement.words[own_words..]
  statement.words.truncate(own_words)
  statement.drop_stray_words()
  if not recapped.is_empty() {
    statement.has_unread_verb = statement.words.is_empty()
      and statement.has_unchecked_word()
      and not ends_after_was(clause, own)
    statement.words.extend(recapped)
  }

  for figure in recaps.flat_map(recap => recap.figures) { statement.add_again(figure, own, text) }

  // By itself, a cost in brackets may be either a charge or a credit.
  has_one_level = (statement.start is none) != (statement.end is none)
  if statement.has_negative_costs and (has_one_level or may_be_cost) { statement.leave_way_open() }

  // These come last, so that they're given no direction.
  for remark in remarks {
    if not remark.is_about_move { statement.words.push(remark.word) }
  }

  statement.words.sort_by(word => word.span.start)
  statement
}

// In "Sales rose $50m at $20 per unit", the second figure isn't what sales came to.
fn may_end_at_price(clause: Clause, own: [Token]) -> Bool {
  end = clause.end?.figure else return false
  cue = own.last_where(token => token.span.end <= end.span.start)
  end.scale is :hundredth | :unit and cue?.text == "at"
}

// "Sales reached $4.6m from $4.1m" has no other verb that could say which way they went.
fn ends_after_was(clause: Clause, own: [Token]) -> Bool {
  end = clause.end?.figure else return false
  own.last_where(token => token.span.end <= end.span.start)?.meaning is some(:was)
}

// The words that lead up to the first verb or figure, back as far as a comma.
fn subject_of(clause: Clause, tokens: [Token]) -> List<Token> {
  var next = clause.first
  while tokens[next].meaning is not :figure(_) | :was and wording_at(tokens, next) is none {
    next += 1
  }

  while next > clause.first
      and tokens[next - 1].meaning is not :other | :loss | :profit | :direction(_) {
    next -= 1
  }

  var first = next
  while first > clause.first and tokens[first - 1].meaning is not :comma | :colon { first -= 1 }
  while first < next and (is_pause(tokens[first]) or tokens[first].meaning is :by | :to) {
    first += 1
  }

  tokens[first..next]
}

// A loss is negative beside a profit, but a loss or a cost that "rose" got bigger.
fn Statement.set_levels(
  edit self,
  clause: Clause,
  is_about_loss: Bool,
  is_cost: Bool,
  own: [Token],
  text: Str,
) {
  @start = clause.start.map(level => signed(level, is_about_loss))
  @end = clause.end.map(level => signed(level, is_about_loss))
  if (@start, @end) is (some(start), some(end)) and not start.is_like(end) { @start = none }
  if is_about_loss and has_uneven_signs(clause) { @start = none }
  if (@start, @end) is (some(start), some(end)) and leads_straight_to(start, end, own) {
    @start = start.sharing_scale(end)
    if @start != some(start) { @bare_start = start }
  }

  @has_negative_costs = is_cost and @has_only_negatives(clause)
  is_about_size = is_about_loss
    or @has_negative_costs
    or @words.any(word => word.wording.opposite is "widened" | "narrowed")
  losses = [@start, @end].count(level => level?.sign == some(:minus))
  if not is_about_size or losses == 0 { return }
  @is_by_size = losses == [@start, @end].count(level => level is not none)
  if @is_by_size {
    @start = @start.map(figure => Figure { ..figure, sign: :unsigned })
    @bare_start = @bare_start.map(figure => Figure { ..figure, sign: :unsigned })
    @end = @end.map(figure => Figure { ..figure, sign: :unsigned })
  }

  // "A loss of $2m, up from a loss of $3m" is as fair as "down from", so neither is held to it.
  // But where the subject is the loss, an "increase" can only be a larger one.
  for edit word in @words {
    is_of_the_loss = is_about_loss
      and losses == 2
      and word.span.text_in(text).lower_ascii() is "increase" | "decrease"
    is_two_faced =
      word.wording.form != :verb and clause.start?.is_loss == some(true) and not is_of_the_loss
    if is_two_faced or not @is_by_size { word.wording.direction = none }
  }
}

// Whether its start and its end have brackets or minus signs, or the only one that it has is
// negative.
fn Statement.has_only_negatives(self, clause: Clause) -> Bool {
  if @start is not none and @end is not none {
    return [clause.start, clause.end].all(level => level?.figure.sign == some(:minus))
  }

  lone = (if @end is none { clause.start } else { clause.end }) else return false
  lone.figure.sign == :minus or lone.is_loss == some(true)
}

// In "Net loss was $(5)m versus $4m", the second figure may be either a loss or a profit.
fn has_uneven_signs(clause: Clause) -> Bool {
  levels = [clause.start, clause.end].filter_map(level => level)
  levels.any(level => level.figure.sign == :minus)
    and levels.any(level => level.figure.sign != :minus and level.is_loss is none)
}

// As in "from $4.1 to about $4.6 million", where the hedge is part of the second figure.
fn leads_straight_to(start: Figure, end: Figure, own: [Token]) -> Bool {
  between = own.filter(token => start.span.end <= token.span.start < end.span.start)
  between is [link] and link.meaning is :to
}

// The way that its figures move when things get better, if that's known.
fn Statement.better_way(self, clause: Clause, measure: Measure) -> Direction? {
  is_result = [clause.start, clause.end].any(level => level?.is_result else false)
  crosses_zero =
    (@start, @end) is (some(start), some(end)) and (start.sign == :minus) != (end.sign == :minus)
  if is_result and crosses_zero { return :rise }
  better = try measure.better
  if @is_by_size { return :fall }

  // These figures are profits, or losses with their signs, whatever the subject calls them.
  if is_result or (measure.is_loss and @level() is not none) { :rise } else { better }
}

// Its figures may then have moved either way. They're flat or not whichever it is.
fn Statement.leave_way_open(edit self) {
  for edit word in @words {
    if not word.is_flat() { word.wording.direction = none }
  }
}

fn Statement.direct_merits(edit self, better: Direction?) {
  for edit word in @words {
    word.wording.direction = word.wording.direction_given(better)
  }
}

// A rise and a fall are left alone unless there's a start and an end to say which is right.
fn Statement.drop_stray_words(edit self) {
  if @start is not none and @end is not none { return }
  directions = @words.filter_map(word => word.wording.direction)
  if directions.has(:rise) and directions.has(:fall) { @direct_merits(none) }
  direction = @direction()
  @words.retain(word => word.wording.direction == direction or word.is_flat() or word.has_merit())
}

fn signed(level: Level, is_about_loss: Bool) -> Figure {
  if level.is_loss else is_about_loss {
    Figure { ..level.figure, sign: :minus }
  } else {
    level.figure
  }
}

// A figure from a later sentence is a repeat if the statement already has one of its kind.
fn Statement.add_again(edit self, figure: Figure, own: [Token], text: Str) {
  @span.end = max(@span.end, figure.span.end)
  if [@change, @percent].any(earlier => earlier?.is_like(figure) else false) {
    @repeats.push(figure)
  } else {
    @add_change(figure, own, text)
  }
}

fn Statement.add_change(edit self, change: Figure, own: [Token], text: Str) {
  if change.unit == :percent {
    if @percent is none { @percent = change }
    return
  }

  level = @level() else change
  is_index_points = level.unit == :count
    and change.scale == :unit
    and not change.span.text_in(text).contains("percent")
  if change.is_like(level)
      or (change.unit == :points and (level.unit == :percent or is_index_points)) {
    if @change is none { @change = change }
  } else if change.unit == :points {
    // Money doesn't move by points, so this is a misnamed percentage, unless there's a rate nearby.
    has_rate = own.any(token => token.meaning is :figure(figure) and figure.unit == :percent)
    if not has_rate and @start is not none and @end is not none { @percent = change }
  } else if level.unit == :percent {
    // In "Costs rose $1m to 30% of sales from 32%", it isn't the rate that rose.
    (@start, @bare_start, @end, @change) = (none, none, none, change)
  }
}
