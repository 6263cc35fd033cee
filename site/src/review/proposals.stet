// Thinks of ways to mend a statement. It needn't be right, since fixes.stet tries each one.
import ../arithmetic/facts { Direction, Facts }
import ../arithmetic/rounded { Rounded, Scale, max_percent }
import ../reading/clauses { Word }
import ../reading/figure { Figure }
import ../reading/span { Span }
import ../reading/statement { Role, Statement, figure_in }
import ./check { Check }
import ./fitting { fitting_value }
import ./replacement { Replacement, replacing }
import ./writing { Style, capitalized, style_of }

// What the analyst says was wrong, by choosing the proposal.
pub type Suspect =
  | figure(Role)
  | word
  | order
  | unit
  | missing_cause
  | wording
  | count
  | vast_percent

// `struck` and `offered` are the gist of the replacement, to show on its button.
pub data Proposal { suspect: Suspect, replacement: Replacement, struck: Text, offered: Text }

pub fn Proposal.new(suspect: Suspect, replacement: Replacement) -> Proposal {
  Proposal { suspect, replacement, struck: replacement.before, offered: replacement.after }
}

// A proposal for one figure replaces just that figure's words.
pub spec fn is_on_target(proposal: Proposal, statement: Statement) -> Bool {
  target = match proposal.suspect {
    :figure(role) => figure_in(statement, role)
    :vast_percent => statement.percent
    :unit => if statement.percent is none { statement.change } else { statement.percent }
    else => return true
  }

  target is some(figure)
    and proposal.replacement.at == figure.span.start
    and proposal.replacement.before.size == figure.span.end - figure.span.start
}

// The likeliest come first.
pub fn proposals_for(check: Check, text: Str) -> List<Proposal> {
  claim every proposal in result { is_on_target(proposal, check.statement) }

  statement = check.statement

  // If its words go both ways, those that go against the move are the likelier slip.
  directions: [Direction; 3] = if seems_to_fall(check) {
    [:rise, :fall, :flat]
  } else {
    [:fall, :rise, :flat]
  }

  directions.filter_map(direction => reversed_words(check, direction, text))
    + [swapped_levels(check, text), other_unit(check, text), in_words(check, text)].filter_map(
      proposal => proposal
    )
    + statement.figures()
      .sorted_by(((role, _)) => role is :start | :end)
      .flat_map(((role, figure)) => refitted(check, role, figure, text))
}

// Words that agree are changed together, as in "rose to $4m, an increase of 5%". So are "flat"
// and a word that goes against the move.
fn reversed_words(check: Check, direction: Direction, text: Str) -> Proposal? {
  claim if result is some(proposal) { proposal.suspect == :word }

  against: Direction = if seems_to_fall(check) { :rise } else { :fall }
  words = check.statement.words.filter(
    word => word.wording.direction == direction
      or (direction == :flat and word.wording.direction == against)
  )
  parts = words.map(word => reworded(word, opposite_of(word, check), text))
  var replacement = try parts.first()
  for part in parts[1..] { replacement = replacement.and_also(part, text) }
  Proposal {
    suspect: :word,
    replacement,
    struck: parts.map(part => part.before).join(", "),
    offered: parts.map(part => part.after).join(", "),
  }
}

fn opposite_of(word: Word, check: Check) -> Text {
  if not word.is_flat() { return word.wording.opposite }
  if seems_to_fall(check) { "down" } else { "up" }
}

fn seems_to_fall(check: Check) -> Bool {
  match (check.facts.start, check.facts.end) {
    (some(start), some(end)) => end.written < start.written
    else => check.statement.direction() == some(:fall)
  }
}

// Keeps a capital letter, and turns "an increase" into "a decrease".
fn reworded(word: Word, new_word: Str, text: Str) -> Replacement {
  for article in [" a ", " an ", "(a ", "(an "] {
    if text[..word.span.start].ends_with(article) {
      span = Span { ..word.span, start: word.span.start - article.size + 1 }
      return replacing(text, span, "{if new_word[0] is 'e' | 'i' { "an" } else { "a" }} {new_word}")
    }
  }

  is_capital = text[word.span.start] is 'A'..='Z'
  replacing(text, word.span, if is_capital { capitalized(new_word) } else { Text(new_word) })
}

fn swapped_levels(check: Check, text: Str) -> Proposal? {
  claim if result is some(proposal) { proposal.suspect == :order }

  (some(start), some(end)) = (check.statement.start, check.statement.end) else return none

  // Where they share a scale word, as in "from $4.6 to $4.1 million", it has to stay last.
  is_alike = start.scale == end.scale and start.sign == end.sign
  (first, second) = if is_alike { (start.digits, end.digits) } else { (start.span, end.span) }
  Proposal {
    suspect: :order,
    replacement: replacing(text, first, second.text_in(text))
      .and_also(replacing(text, second, first.text_in(text)), text),
    struck: "",
    offered: "from {rewritten(start, first, second, text)} to {rewritten(end, second, first, text)}",
  }
}

// The figure's words, once the `part` of them has been replaced by the words at `source`.
fn rewritten(figure: Figure, part: Span, source: Span, text: Str) -> Text {
  "{text[figure.span.start..part.start]}{source.text_in(text)}{text[part.end..figure.span.end]}"
}

fn other_unit(check: Check, text: Str) -> Proposal? {
  claim if result is some(proposal) { is_on_target(proposal, check.statement) }

  (:flagged(problem) | :doubt(problem)) = check.outcome else return none
  suffix = match problem {
    :means_points => " percentage points"
    :means_percent => "%"
    else => return none
  }

  figure = check.statement.percent else try check.statement.change
  style = Style { ..style_of(figure, text), suffix, scale: :unit }.exact_for([figure.value])
  Proposal(:unit, replacing(text, figure.span, style.size(figure.value)))
}

// From almost nothing, the percentage that fits may be too large to write.
fn in_words(check: Check, text: Str) -> Proposal? {
  claim if result is some(proposal) { is_on_target(proposal, check.statement) }

  figure = try check.statement.percent
  if (try fitting_value(check, :percent)).written.abs() < max_percent { return none }
  Proposal(:vast_percent, replacing(text, figure.span, "many times over"))
}

// The later proposals are for when the figure's own sign is the mistake.
fn refitted(check: Check, role: Role, figure: Figure, text: Str) -> List<Proposal> {
  claim every proposal in result {
    if figure_in(check.statement, role) == some(figure) { is_on_target(proposal, check.statement) }
  }

  style = style_of(figure, text)
  var offers = List<Text>()
  if fitting_value(check, role) is some(value) {
    offers = [style.size(value.written), style.signed(value.written)]

    // The start may share the end's scale word, which then has to stay.
    if role == :end { offers.push(style.size_in_own_scale(value.written)) }

    // A vast percentage that's repeated can't be put in words, or its repeat would take its place.
    is_repeated = check.facts.repeats.any(repeat => repeat.is_percent)
    is_vast = figure.unit == :percent and value.written.abs() >= max_percent
    if is_repeated and is_vast and figure.hedge == :plain {
      offers.push("over {style.size(max_percent)}")
    }
  }

  // From nothing to nothing no percentage is implied, but a repeat can still match the first.
  if role is :repeat(_) and check.statement.percent is some(first) and first.unit == figure.unit {
    offers.push(style.size(first.value))
  }

  if check.needs_negative_start() {
    offers.extend(possible_values(check, role, figure).map(value => style.size(value)))
  }

  if role is :change | :percent | :repeat(_) and figure.sign != :unsigned {
    offers.push(style.signed(figure.value))
  }

  offers.map(after => Proposal(:figure(role), replacing(text, figure.span, after)))
}

// Where a rise is larger than its end, no one value is implied. The likeliest slip is in a scale
// word, and a start of zero would always do.
fn possible_values(check: Check, role: Role, figure: Figure) -> List<i128> {
  var values = List<i128>()
  if figure.scale.size > Scale.unit.size {
    values.push(if role == :end { figure.value * 1000 } else { figure.value / 1000 })
  }

  from_zero = Check { ..check, facts: Facts { ..check.facts, start: Rounded(0, 0) } }
  if fitting_value(from_zero, role) is some(value) { values.push(value.written) }
  values
}
