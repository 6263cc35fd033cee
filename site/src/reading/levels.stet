// Settles a clause's start and end: first their signs, then their scale, and then whether they move
// by size. Which way each direction word points follows from those.
import ../arithmetic/facts { Direction }
import ./clauses { Clause, Level, Word }
import ./figure { Figure }
import ./measure { Measure }
import ./tokens { Token }

// Most figures move `by_sign`. A loss or a cost that "rose" got bigger, so those move `by_size`,
// but size says nothing of a move `across_zero`.
pub type Motion = by_sign | by_size | across_zero

pub data Levels {
  start: Figure?,
  end: Figure?,
  bare_start: Figure? = none,
  motion: Motion = :by_sign,
  is_about_loss: Bool,
  has_negative_costs: Bool = false,
}

// The `words` are all that are held to these figures.
pub fn levels_of(
  clause: Clause,
  measure: Measure,
  is_about_loss: Bool,
  words: [Word],
  own: [Token],
) -> Levels {
  var levels = with_signs(clause, is_about_loss)
  levels.share_scale(own)

  is_cost = measure.is_cost or (measure.may_be_cost and not is_about_loss)
  levels.has_negative_costs = is_cost and levels.has_only_negatives(clause)
  if is_about_loss
      or levels.has_negative_costs
      or words.any(word => word.wording.opposite is "widened" | "narrowed") {
    levels.go_by_size()
  }

  levels
}

// The start is left out if it can't be set beside the end.
fn with_signs(clause: Clause, is_about_loss: Bool) -> Levels {
  var start = clause.start.map(level => signed(level, is_about_loss))
  end = clause.end.map(level => signed(level, is_about_loss))
  are_unlike = (start, end) is (some(from), some(to)) and not from.is_like(to)
  if are_unlike or (is_about_loss and has_uneven_signs(clause)) { start = none }
  Levels { start, end, is_about_loss }
}

// A loss is negative beside a profit.
fn signed(level: Level, is_about_loss: Bool) -> Figure {
  if level.is_loss else is_about_loss {
    Figure { ..level.figure, sign: :minus }
  } else {
    level.figure
  }
}

// In "Net loss was $(5)m versus $4m", the second figure may be either a loss or a profit.
fn has_uneven_signs(clause: Clause) -> Bool {
  levels = [clause.start, clause.end].filter_map(level => level)
  levels.any(level => level.figure.sign == :minus)
    and levels.any(level => level.figure.sign != :minus and level.is_loss is none)
}

fn Levels.share_scale(edit self, own: [Token]) {
  if (@start, @end) is (some(start), some(end)) and leads_straight_to(start, end, own) {
    @start = start.sharing_scale(end)
    if @start != some(start) { @bare_start = start }
  }
}

// As in "from $4.1 to about $4.6 million", where the hedge is part of the second figure.
fn leads_straight_to(start: Figure, end: Figure, own: [Token]) -> Bool {
  between = own.filter(token => start.span.end <= token.span.start < end.span.start)
  between is [link] and link.meaning is :to
}

// Whether its start and its end have brackets or minus signs, or the only one that it has is
// negative.
fn Levels.has_only_negatives(self, clause: Clause) -> Bool {
  if @start is not none and @end is not none {
    return [clause.start, clause.end].all(level => level?.figure.sign == some(:minus))
  }

  lone = (if @end is none { clause.start } else { clause.end }) else return false
  lone.figure.sign == :minus or lone.is_loss == some(true)
}

fn Levels.go_by_size(edit self) {
  signs = [@start?.sign, @end?.sign]
  if not signs.has(some(:minus)) { return }
  if signs.any(sign => sign is some(:plus | :unsigned)) {
    @motion = :across_zero
    return
  }

  @motion = :by_size
  @start = @start.map(unsigned)
  @bare_start = @bare_start.map(unsigned)
  @end = @end.map(unsigned)
}

fn unsigned(figure: Figure) -> Figure { Figure { ..figure, sign: :unsigned } }

// Gives each word the way that it says these figures moved, or none if it can't be held to them.
pub fn Levels.directed(
  self,
  take words: List<Word>,
  clause: Clause,
  measure: Measure,
  text: Str,
) -> List<Word> {
  for edit word in words {
    if word.has_merit() {
      word.wording.direction = word.wording.direction_given(@better_way(clause, measure))
    } else if @motion == :across_zero
        or (@motion == :by_size and @is_two_faced(word, clause, text)) {
      word.wording.direction = none
    }
  }

  words
}

// "A loss of $2m, up from a loss of $3m" is as fair as "down from", so neither is held to it. But
// where the subject is the loss, an "increase" can only be a larger one.
fn Levels.is_two_faced(self, word: Word, clause: Clause, text: Str) -> Bool {
  is_of_the_loss = @is_about_loss
    and @start is not none
    and @end is not none
    and word.span.text_in(text).lower_ascii() is "increase" | "decrease"
  word.wording.form != :verb and clause.start?.is_loss == some(true) and not is_of_the_loss
}

// The way that its figures move when things get better, if that's known.
fn Levels.better_way(self, clause: Clause, measure: Measure) -> Direction? {
  is_result = [clause.start, clause.end].any(level => level?.is_result else false)
  crosses_zero =
    (@start, @end) is (some(start), some(end)) and (start.sign == :minus) != (end.sign == :minus)
  if is_result and crosses_zero { return :rise }
  better = try measure.better
  if @motion == :by_size { return :fall }

  // These figures are profits, or losses with their signs, whatever the subject calls them.
  has_level = @start is not none or @end is not none
  if is_result or (measure.is_loss and has_level) { :rise } else { better }
}
