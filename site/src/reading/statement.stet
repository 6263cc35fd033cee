// What one clause says about one move. moves.stet reads it.
import ../arithmetic/facts { Direction }
import ./cause { Cause }
import ./causes { Causes }
import ./clauses { Word }
import ./cues { is_per_share }
import ./figure { Figure }
import ./span { Span }
import ./tokens { Token }

pub type Role = start | end | change | percent | repeat(Int) | cause(Int)

pub data Statement {
  span: Span,
  subject: Text,
  words: List<Word>,
  start: Figure? = none,
  end: Figure? = none,
  change: Figure? = none,
  percent: Figure? = none,
  causes: Causes? = none,

  // A later sentence gives its change or its percentage again.
  repeats: List<Figure> = [],

  // The start as it stands, if it was given the end's scale word.
  bare_start: Figure? = none,

  // If it lacks a start or an end, an amount after it that was given no part.
  skipped: Span? = none,

  // Its start and its end were negative, and have lost their signs, as losses do.
  is_by_size: Bool = false,

  // They're costs that were written as negatives, as in an income statement.
  has_negative_costs: Bool = false,

  // Its deciding word is revenue or sales, so it can't have started below zero.
  is_about_revenue: Bool = false,

  // It has "from", so it tells of a move, and doesn't just set two figures side by side.
  says_from: Bool = false,

  // It has "to". With "from" as well, the move has a verb, whether or not that was read.
  says_to: Bool = false,

  // Its own verb wasn't read, so its only direction words are those of its recaps.
  has_unread_verb: Bool = false,
}

pub spec fn figure_in(statement: Statement, role: Role) -> Figure? {
  match role {
    :start => statement.start
    :end => statement.end
    :change => statement.change
    :percent => statement.percent
    :repeat(index) => statement.repeats.get(index)
    :cause(index) => (try statement.causes).items.get(index)?.figure
  }
}

pub fn Statement.figure(self, role: Role) -> Figure? {
  claim result == figure_in(self, role)

  match role {
    :start => @start
    :end => @end
    :change => @change
    :percent => @percent
    :repeat(index) => @repeats.get(index)
    :cause(index) => @listed().get(index)?.figure
  }
}

pub fn Statement.figures(self) -> List<(Role, Figure)> {
  claim every (role, figure) in result { figure_in(self, role) == some(figure) }
  claim every role: Role {
    if figure_in(self, role) is some(figure) { result.has((role, figure)) }
  }

  @roles().filter_map(role => @figure(role).map(figure => (role, figure)))
}

fn Statement.roles(self) -> List<Role> {
  claim every role: Role {
    if figure_in(self, role) is not none { result.has(role) }
  }

  own: List<Role> = [:start, :end, :change, :percent]
  repeats = List.filled_by(@repeats.size, index => Role.repeat(index))
  causes = List.filled_by(@listed().size, index => Role.cause(index))

  prove every role: Role {
    if role is :repeat(index) and 0 <= index < repeats.size { repeats[index] == role }
  }

  prove every role: Role {
    if role is :cause(index) and 0 <= index < causes.size { causes[index] == role }
  }

  own + repeats + causes
}

pub fn Statement.listed(self) -> List<Cause> { @causes?.items else [] }

// The way that its words say it moved. "Flat, up 0.2%" is a rise.
pub fn Statement.direction(self) -> Direction? {
  said = @words.filter_map(word => word.wording.direction)
  said.first_where(direction => direction != :flat) else try said.first()
}

// Whether it says which way things went, in a word that can't be held to its figures. A move with
// no word and no sign must have a verb that wasn't read.
pub fn Statement.has_unchecked_word(self) -> Bool {
  if @words.is_empty() {
    moves = [@change, @percent].filter_map(figure => figure)
    return (@says_from or not moves.is_empty()) and moves.all(move => move.sign == :unsigned)
  }

  @has_unread_verb
    or @words.any(
      word => word.wording.direction is none and (word.has_merit() or word.wording.opposite != "")
    )
}

// "Cash was $4m" is only a figure, with no move to check, even if a reason follows.
pub fn Statement.says_enough(self) -> Bool {
  own_figures = @figures().size - @listed().size
  needs_one = not @words.is_empty() or (@causes?.may_be_parts else false)
  own_figures >= if needs_one { 1 } else { 2 }
}

// Causes are only taken if they're all points, or all amounts of what moved. Points are never parts
// of an amount.
pub fn Statement.explain(edit self, causes: Causes) {
  figures = causes.items.map(cause => cause.figure)
  amounts = figures + [@level(), @change].filter_map(figure => figure)
  are_points = figures.all(figure => figure.unit is :points | :percent)
  if are_points or amounts.all(figure => figure.is_like(amounts[0])) {
    is_amount = @level()?.unit is some(:money | :count)
    @causes = Causes {
      ..causes,
      may_be_parts: causes.may_be_parts and not (are_points and is_amount),
    }

    @span = @span.through(causes.span)
  }
}

// In "Profit rose $0.05 per share to $4.6m", the change isn't that of the other figures.
pub fn Statement.drop_moves_per_share(edit self, tokens: [Token]) {
  if not @figures().any(((_, figure)) => figure.has_scale_word()) { return }
  if @change is some(change) and is_per_share(change, tokens) { @change = none }
  if @percent is some(percent) and is_per_share(percent, tokens) { @percent = none }
  kept = [@change, @percent].filter_map(figure => figure)
  @repeats.retain(repeat => kept.any(figure => figure.is_like(repeat)))
}

// The end if there is one, or else the start.
pub fn Statement.level(self) -> Figure? {
  if @end is none { @start } else { @end }
}

// The start in "from $500 to $100k" may or may not be in thousands. Money shares "million" or a
// larger word for certain.
pub fn Statement.is_unsure_of_shared_scale(self) -> Bool {
  @bare_start is not none
    and @start is some(start)
    and (start.unit != :money or start.scale == :thousand)
}

// Whether the thing that moved is a percentage itself, as a margin is.
pub fn Statement.is_about_rate(self) -> Bool { @level()?.unit == some(:percent) }
