// The warnings that the analyst has set aside, and how each card stands once they're allowed for.
import json { Json }
import ../reading/abbreviations { is_initial }
import ../reading/figure { Figure, Zeros }
import ../reading/pieces { pieces_of }
import ../reading/span { Span }
import ./cards { Card, cards_in }
import ./edits { edits_up_to, followed }
import ./findings { Status, findings_in }
import ./marks { Mark, mark_for }
import ./senses { Sense, senses_of }
import ./tie_out { tie_out_of }

// What a card warns of, and where. Its `figures` each give a part and a value, whatever their
// style, and its `senses` are what its words say. Its `spots` are where its figures stand, and its
// `place` is where its statement or its first sentence does. If it's moved, it's known by its
// `title`, its `words` and its `offset` into those. Unless it `knows_initials`, it was saved by a
// page that cut sentences at "U.K.".
pub data Warning {
  headline: Text,
  figures: List<Text>,
  senses: List<Sense>? = none,
  title: Text,
  words: Text,
  place: Span,
  spots: List<Span>,
  offset: Int? = none,
  hold: Hold = :chosen,
  knows_initials: Bool = false,
}

pub Warning is Json

// An entry is `chosen` until the first edit. Its sentence, and each copy that the draft has by
// then, is `followed` from there on. A later copy is held `by_words` alone, since it may be the
// start of a new sentence.
pub type Hold = chosen | followed | by_words
pub Hold is Json

// It's none if the card is neither flagged nor in doubt.
fn warning_on(card: Card, text: Str) -> Warning? {
  if card.status() is not :flagged | :doubt { return none }
  figures = figures_of(card)
  Warning {
    headline: card.headline(),
    figures: figures.map(((mark, figure)) => described(mark, figure)),
    senses: senses_of(card),
    title: card.title(),
    words: words_of(card, text),
    place: place_of(card),
    spots: figures.map(((_, figure)) => figure.span),
    offset: offset_of(card),
    hold: :chosen,
    knows_initials: true,
  }
}

// A share's tied amounts are left out, since it mustn't come back as other sentences change.
fn figures_of(card: Card) -> List<(Mark, Figure)> {
  match card {
    :statement(finding) => finding.check.statement.figures().map(
      ((role, figure)) => (
        mark_for(role),
        Figure { ..figure, span: figure.span.moved(finding.offset) },
      )
    )
    :tie(:two_values(_, group)) => group.amounts.map(amount => (Mark.value, amount.figure))
    :tie(:share(check)) => [(Mark.share, check.share.percent.figure)]
      + [check.share.part, check.share.base].filter_map(source => if source is :own(amount) {
        some((Mark.value, amount.figure))
      } else {
        none
      })
  }
}

fn described(mark: Mark, figure: Figure) -> Text {
  sign = if figure.sign == :minus { "-" } else { "" }
  "{mark.name} {figure.unit.name} {sign}{figure.currency}{figure.value}"
}

// A measure may have any number of values, so it goes by its first and its last.
fn words_of(card: Card, text: Str) -> Text {
  match card {
    :statement(finding) => finding.passage.trim()
    :tie(:two_values(_, group)) => [group.amounts[0], group.amounts[group.amounts.size - 1]]
      .map(amount => amount.sentence.text_in(text))
      .join("\n")
    :tie(:share(check)) => check.share.percent.sentence.text_in(text)
  }
}

fn place_of(card: Card) -> Span {
  match card {
    :statement(finding) => finding.span()
    :tie(:two_values(_, group)) => group.amounts[0].sentence
    :tie(:share(check)) => check.share.percent.sentence
  }
}

fn offset_of(card: Card) -> Int {
  match card {
    :statement(finding) => finding.check.statement.span.start
    :tie(_) => card.start() - place_of(card).start
  }
}

// Another headline, or a figure or a direction that the analyst hasn't seen there, may be a new
// mistake.
fn Warning.covers(self, shown: Warning, text: Str) -> Bool {
  @headline == shown.headline
    and (@figures == shown.figures or shown.figures.all(figure => @figures.has(figure)))
    and (shown.senses else []).all(sense => @says(sense))
    and (@is_copy_of(shown) or @is_at(shown, text))
}

fn Warning.says(self, sense: Sense) -> Bool { @senses is some(senses) and senses.has(sense) }

fn Warning.is_copy_of(self, other: Warning) -> Bool {
  @title == other.title and @words == other.words and (@offset is none or @offset == other.offset)
}

// Its figures hold it while its subject is retyped, and its title only once they've all gone.
fn Warning.is_at(self, other: Warning, text: Str) -> Bool {
  @hold != :by_words
    and (@spots.any(spot => other.has_figure_at(spot))
      or (@place.overlaps(other.place) and @title == other.title and @has_lost_figures(text)))
}

fn Warning.has_figure_at(self, spot: Span) -> Bool { @spots.any(it => it.overlaps(spot)) }

fn Warning.has_lost_figures(self, text: Str) -> Bool {
  not @spots.any(spot => has_digit(spot, text))
}

// A spot comes from storage, so it may not fit the text.
fn has_digit(spot: Span, text: Str) -> Bool {
  0 <= spot.start <= spot.end <= text.size
    and text.bytes[spot.start..spot.end].any(byte => byte.is_digit())
}

pub fn statuses_of(cards: [Card], asides: [Warning], text: Str) -> List<Status> {
  // The tally counts every card just once.
  claim result.size == cards.size
  claim result.count(it => it == :flagged)
      + result.count(it => it == :doubt)
      + result.count(it => it == :agrees)
      + result.count(it => it == :unchecked)
      + result.count(it => it == :aside)
    == cards.size

  cards.map(card => status_of(card, asides, text))
}

fn status_of(card: Card, asides: [Warning], text: Str) -> Status {
  // A card keeps its verdict, unless that's a warning or a doubt and is set aside.
  claim result == card.status() or (result == :aside and card.status() is :flagged | :doubt)

  // No kind of warning, no figure and no direction is hidden unless it was set aside.
  claim if result == :aside {
    any aside in asides {
      aside.headline == card.headline()
        and (every sense in senses_of(card) { aside.senses is some(senses) and senses.has(sense) })
        and every (mark, figure) in figures_of(card) { aside.figures.has(described(mark, figure)) }
    }
  }

  if asides.is_empty() { return card.status() }
  shown = warning_on(card, text) else return card.status()
  if asides.any(aside => aside.covers(shown, text)) { :aside } else { card.status() }
}

pub fn with_aside(asides: [Warning], card: Card, text: Str) -> List<Warning> {
  claim if card.status() is :flagged | :doubt { status_of(card, result, text) == :aside }

  // No other sentence's card changes, unless that's a copy.
  claim every other: Card {
    if status_of(other, asides, text) returns before
        and status_of(other, result, text) returns after
        and after != before {
      warning_on(card, text) is some(chosen)
        and warning_on(other, text) is some(shown)
        and is_same_sentence(chosen, shown)
    }
  }

  asides + [warning_on(card, text) else return asides]
}

pub fn without_aside(asides: [Warning], card: Card, text: Str) -> List<Warning> {
  claim status_of(card, result, text) == card.status()

  // Any other card that changes was kept aside by the same entry.
  claim every other: Card {
    if status_of(other, asides, text) returns before
        and status_of(other, result, text) returns after
        and after != before {
      warning_on(card, text) is some(chosen)
        and warning_on(other, text) is some(shown)
        and any aside in asides {
          is_same_sentence(aside, chosen) and is_same_sentence(aside, shown)
        }
    }
  }

  shown = warning_on(card, text) else return asides
  asides.filter(aside => not aside.covers(shown, text))
}

// They have the same words, or stand in the same part of the draft.
spec fn is_same_sentence(one: Warning, other: Warning) -> Bool {
  one.words == other.words
    or (one.place.start < other.place.end and other.place.start < one.place.end)
    or any spot in one.spots {
      any it in other.spots { spot.start < it.end and it.start < spot.end }
    }
}

// The `cards` are those of the text `before` it was edited.
pub fn carried_over(
  asides: [Warning],
  cards: [Card],
  before: Str,
  after: Str,
  caret: Int?,
) -> List<Warning> {
  // No edit adds to the warnings, the figures or the directions that were set aside.
  claim every entry in result { is_among(entry, asides) }

  if asides.is_empty() { return [] }
  edits = edits_up_to(caret else after.size, before, after)
  refreshed(asides, cards, before).map(aside => Warning {
    ..aside,
    place: followed(aside.place, edits),
    spots: aside.spots.map(spot => followed(spot, edits)),
  })
}

spec fn is_among(entry: Warning, asides: [Warning]) -> Bool {
  any aside in asides {
    aside.headline == entry.headline
      and aside.figures == entry.figures
      and aside.senses == entry.senses
  }
}

// Each card that's aside gets an entry with its present words and place. An entry with no card is
// kept, since a sentence may read as anything while it's half typed, or be on the clipboard.
fn refreshed(asides: [Warning], cards: [Card], text: Str) -> List<Warning> {
  claim every entry in result { is_among(entry, asides) }

  var present = List<Warning>(), replaced = Set<Int>()
  for card in cards {
    shown = warning_on(card, text) else continue
    own = asides.find_where(aside => aside.covers(shown, text) and aside.is_at(shown, text))
    index = own else asides.find_where(aside => aside.covers(shown, text)) else continue
    aside = asides[index]
    is_followed = own is not none
      or aside.hold == :chosen
      or (aside.hold == :followed and aside.has_lost_figures(text))
    present.push(Warning {
      ..shown,
      figures: aside.figures,
      senses: aside.senses,
      spots: if own is not none and aside.is_split_by(shown, text) {
        aside.spots
      } else {
        shown.spots
      },
      hold: if is_followed { :followed } else { :by_words },
    })

    if is_followed { replaced.add(index) }
  }

  for index, aside in asides {
    if not replaced.has(index) and aside.hold != :by_words {
      present.push(Warning { ..aside, hold: :followed })
    }
  }

  // A sentence that's moved then finds its own entry before that of a copy.
  present.sorted_by(entry => entry.hold == :by_words)
}

// A card that has only some of its figures may have the rest from a sentence that's half typed.
fn Warning.is_split_by(self, shown: Warning, text: Str) -> Bool {
  @spots != shown.spots
    and @spots.any(spot => has_digit(spot, text) and not shown.has_figure_at(spot))
}

// Brings the entries that were saved with this text up to date with how the page reads it.
pub fn up_to_date(asides: [Warning], cards: [Card], text: Str, zeros: Zeros) -> List<Warning> {
  // No kind of warning is added, and what this page saved is left as it is.
  claim every entry in result { has_headline(entry, asides) }
  claim if every aside in asides { aside.senses is not none and aside.knows_initials } {
    result == asides
  }

  entries = asides.map(aside => with_senses(aside, zeros))
  if entries.all(entry => entry.knows_initials) { return entries }
  read_past_initials(entries, cards, text, zeros)
    .map(entry => Warning { ..entry, knows_initials: true })
}

spec fn has_headline(entry: Warning, asides: [Warning]) -> Bool {
  any aside in asides { aside.headline == entry.headline }
}

// A card may have gained figures and words from the other side of "U.K.". So the draft is read as
// it used to be, and a card stays aside if the one that it's most like was, with the same warning.
fn read_past_initials(asides: [Warning], cards: [Card], text: Str, zeros: Zeros) -> List<Warning> {
  claim every entry in result { has_headline(entry, asides) }

  earlier = without_initials(text)
  if earlier == text { return asides }
  earlier_cards = cards_in(findings_in(earlier, zeros), tie_out_of(earlier, zeros))
  warnings = earlier_cards.filter_map(card => warning_on(card, earlier))
  entries = refreshed(
    asides.map(it => Warning {
      ..it,
      title: without_initials(it.title),
      words: without_initials(it.words),
    }),
    earlier_cards,
    earlier,
  )
  var present = List<Warning>(), replaced = Set<Int>()
  for card in cards {
    shown = warning_on(card, text) else continue
    was = warnings
        .filter(it => it.headline == shown.headline and it.figures_shared_with(shown) > 0)
        .max_by(it => it.figures_shared_with(shown))
      else continue
    index =
      entries.find_where(it => it.place == was.place and it.covers(was, earlier)) else continue
    entry = entries[index]
    replaced.add(index)
    present.push(Warning {
      ..shown,
      figures: entry.figures + shown.figures,
      senses: (entry.senses else []) + (shown.senses else []),
      hold: entry.hold,
    })
  }

  for index, entry in entries {
    if not replaced.has(index) { present.push(entry) }
  }

  present
}

fn Warning.figures_shared_with(self, other: Warning) -> Int {
  @spots.count(spot => other.has_figure_at(spot))
}

// "U-K." and "plx." are still read as "U.K." and "plc." used to be, and leave each figure in its
// place.
fn without_initials(text: Str) -> Text {
  // A warning's words may be two lines, each without its last period.
  if text.has('\n') {
    return text.split('\n').list().map(without_initials).join("\n")
  }

  var bytes = Text(text).into_bytes()
  for piece in pieces_of(text) {
    if piece.text == "plc" { bytes[piece.span.end - 1] = 'x' }
    if not is_initial(piece.text) { continue }
    for edit byte in bytes[max(piece.span.start - 1, 0)..piece.span.end] {
      if byte == '.' { byte = '-' }
    }
  }

  bytes.utf8() else panic("only ASCII was changed")
}

// An entry with no senses was saved by an earlier page, which may also have missed or misread one
// of its figures. Its words are those that the analyst saw, so they're read again.
fn with_senses(aside: Warning, zeros: Zeros) -> Warning {
  claim result.headline == aside.headline
  claim if aside.senses is not none { result == aside }

  if aside.senses is not none { return aside }
  cards = cards_in(findings_in(aside.words, zeros), tie_out_of(aside.words, zeros))
  card = cards.max_by(it => likeness(it, aside)) else return Warning { ..aside, senses: [] }
  figures = figures_of(card).map(((mark, figure)) => described(mark, figure))
  Warning {
    ..aside,
    senses: senses_of(card),
    figures: aside.figures + figures.filter(figure => not aside.figures.has(figure)),
  }
}

fn likeness(card: Card, aside: Warning) -> (Int, Bool, Bool) {
  (
    figures_of(card).count(((mark, figure)) => aside.figures.has(described(mark, figure))),
    card.headline() == aside.headline,
    card.title() == aside.title,
  )
}
