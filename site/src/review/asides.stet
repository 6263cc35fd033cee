// The warnings that the analyst has set aside, and how each card stands once they're allowed for.
import json { Json }
import ../reading/span { Span }
import ./cards { Card }
import ./edits { edits_up_to, followed }
import ./findings { Status }
import ./senses { senses_of }
import ./warnings { Warning, described, figures_of, warning_on }

// A warning that was set aside. If it `fits_any_offset`, it's known by its title and words alone.
pub data Aside { warning: Warning, hold: Hold = :chosen, fits_any_offset: Bool = false }

// What an entry holds on to as the draft is edited.
// - `chosen`: There's been no edit since the click. The next one gives its sentence, and each copy
//   that the draft has by then, an entry that's `followed`.
// - `followed`: It keeps to its sentence, however that's reworded or moved.
// - `by_words`: It's for a later copy. That may be the start of a new sentence, so the entry only
//   lasts while the words are the same.
pub type Hold = chosen | followed | by_words
pub Hold is Json

// Another headline, or a figure or a direction that the analyst hasn't seen there, may be a new
// mistake.
pub fn Aside.covers(self, shown: Warning, text: Str) -> Bool {
  seen = @warning
  seen.headline == shown.headline
    and (seen.figures == shown.figures or shown.figures.all(figure => seen.figures.has(figure)))
    and shown.senses.all(sense => seen.senses.has(sense))
    and (@is_copy_of(shown) or @is_at(shown, text))
}

fn Aside.is_copy_of(self, shown: Warning) -> Bool {
  @warning.title == shown.title
    and @warning.words == shown.words
    and (@fits_any_offset or @warning.offset == shown.offset)
}

// Its figures hold it while its subject is retyped, and its title only once they've all gone.
fn Aside.is_at(self, shown: Warning, text: Str) -> Bool {
  seen = @warning
  @hold != :by_words
    and (seen.spots.any(spot => shown.has_figure_at(spot))
      or (seen.place.overlaps(shown.place)
        and seen.title == shown.title
        and @has_lost_figures(text)))
}

fn Aside.has_lost_figures(self, text: Str) -> Bool {
  not @warning.spots.any(spot => has_digit(spot, text))
}

// A spot comes from storage, so it may not fit the text.
fn has_digit(spot: Span, text: Str) -> Bool {
  0 <= spot.start <= spot.end <= text.size
    and text.bytes[spot.start..spot.end].any(byte => byte.is_digit())
}

pub fn statuses_of(cards: [Card], asides: [Aside], text: Str) -> List<Status> {
  // The tally counts every card just once.
  claim result.size == cards.size
  claim result.count(it => it == :flagged)
      + result.count(it => it == :doubt)
      + result.count(it => it == :agrees)
      + result.count(it => it == :unchecked)
      + result.count(it => it == :aside)
    == cards.size

  cards.map(card => status_of(card, asides, text))
}

fn status_of(card: Card, asides: [Aside], text: Str) -> Status {
  // A card keeps its verdict, unless that's a warning or a doubt and is set aside.
  claim result == card.status() or (result == :aside and card.status() is :flagged | :doubt)

  // No kind of warning, no figure and no direction is hidden unless it was set aside.
  claim if result == :aside {
    any aside in asides {
      aside.warning.headline == card.headline()
        and (every sense in senses_of(card) { aside.warning.senses.has(sense) })
        and every (mark, figure) in figures_of(card) {
          aside.warning.figures.has(described(mark, figure))
        }
    }
  }

  if asides.is_empty() { return card.status() }
  shown = warning_on(card, text) else return card.status()
  if asides.any(aside => aside.covers(shown, text)) { :aside } else { card.status() }
}

pub fn with_aside(asides: [Aside], card: Card, text: Str) -> List<Aside> {
  claim if card.status() is :flagged | :doubt { status_of(card, result, text) == :aside }

  // No other sentence's card changes, unless that's a copy.
  claim every other: Card {
    if status_of(other, asides, text) returns before
        and status_of(other, result, text) returns after
        and after != before {
      warning_on(card, text) is some(chosen)
        and warning_on(other, text) is some(shown)
        and is_same_sentence(chosen, shown)
    }
  }

  warning = warning_on(card, text) else return asides
  asides + [Aside { warning }]
}

pub fn without_aside(asides: [Aside], card: Card, text: Str) -> List<Aside> {
  claim status_of(card, result, text) == card.status()

  // Any other card that changes was kept aside by the same entry.
  claim every other: Card {
    if status_of(other, asides, text) returns before
        and status_of(other, result, text) returns after
        and after != before {
      warning_on(card, text) is some(chosen)
        and warning_on(other, text) is some(shown)
        and any aside in asides {
          is_same_sentence(aside.warning, chosen) and is_same_sentence(aside.warning, shown)
        }
    }
  }

  shown = warning_on(card, text) else return asides
  asides.filter(aside => not aside.covers(shown, text))
}

// They have the same words, or stand in the same part of the draft.
spec fn is_same_sentence(one: Warning, other: Warning) -> Bool {
  one.words == other.words
    or (one.place.start < other.place.end and other.place.start < one.place.end)
    or any spot in one.spots {
      any it in other.spots { spot.start < it.end and it.start < spot.end }
    }
}

// The `cards` are those of the text `before` it was edited.
pub fn carried_over(
  asides: [Aside],
  cards: [Card],
  before: Str,
  after: Str,
  caret: Int?,
) -> List<Aside> {
  // No edit adds to the warnings, the figures or the directions that were set aside.
  claim every entry in result { is_among(entry, asides) }

  if asides.is_empty() { return [] }
  edits = edits_up_to(caret else after.size, before, after)
  refreshed(asides, cards, before).map(aside => Aside {
    ..aside,
    warning: Warning {
      ..aside.warning,
      place: followed(aside.warning.place, edits),
      spots: aside.warning.spots.map(spot => followed(spot, edits)),
    },
  })
}

spec fn is_among(entry: Aside, asides: [Aside]) -> Bool {
  any aside in asides {
    aside.warning.headline == entry.warning.headline
      and aside.warning.figures == entry.warning.figures
      and aside.warning.senses == entry.warning.senses
  }
}

// Each card that's aside gets an entry with its present words and place. An entry with no card is
// kept, since a sentence may read as anything while it's half typed, or be on the clipboard.
pub fn refreshed(asides: [Aside], cards: [Card], text: Str) -> List<Aside> {
  claim every entry in result { is_among(entry, asides) }

  var successors = List<Successor>(), copies = List<Aside>()
  for card in cards {
    shown = warning_on(card, text) else continue
    index = entry_for(shown, asides, text) else continue
    warning = asides[index].brought_up_to(shown, text)
    if asides[index].passes_to(shown, text) {
      successors.push(Successor { index, aside: Aside { warning, hold: :followed } })
    } else {
      copies.push(Aside { warning, hold: :by_words })
    }
  }

  // The copies' entries are made afresh each time. They go last, so that a sentence that's moved
  // finds its own entry first.
  with_successors(asides, successors)
      .filter(aside => aside.hold != :by_words)
      .map(aside => Aside { ..aside, hold: :followed })
    + copies
}

// The entry that's at a card comes before one that only has its words.
fn entry_for(shown: Warning, asides: [Aside], text: Str) -> Int? {
  asides.find_where(aside => aside.covers(shown, text) and aside.is_at(shown, text))
    else try asides.find_where(aside => aside.covers(shown, text))
}

// Whether a card that it covers is its own sentence, and not a later copy. If its figures have
// gone from where they were, the sentence has been cut and pasted.
fn Aside.passes_to(self, shown: Warning, text: Str) -> Bool {
  match @hold {
    :chosen => true
    :followed => @is_at(shown, text) or @has_lost_figures(text)
    :by_words => false
  }
}

// The card's words and place, with the figures and the senses that the analyst saw.
fn Aside.brought_up_to(self, shown: Warning, text: Str) -> Warning {
  Warning {
    ..shown,
    figures: @warning.figures,
    senses: @warning.senses,
    spots: if @is_split_by(shown, text) { @warning.spots } else { shown.spots },
  }
}

// A card that has only some of its figures may have the rest from a sentence that's half typed.
fn Aside.is_split_by(self, shown: Warning, text: Str) -> Bool {
  @warning.spots != shown.spots
    and @is_at(shown, text)
    and @warning.spots.any(spot => has_digit(spot, text) and not shown.has_figure_at(spot))
}

// An entry that takes the place of the one at `index`. One entry may have several.
pub data Successor { index: Int, aside: Aside }

// The successors, and then the entries that have none.
pub fn with_successors(asides: [Aside], take successors: List<Successor>) -> List<Aside> {
  claim every entry in result {
    asides.has(entry) or any successor in successors { successor.aside == entry }
  }

  replaced = Set.of(successors.map(successor => successor.index))
  var entries = List<Aside>()
  for successor in take successors { entries.push(successor.aside) }
  for index, aside in asides {
    if not replaced.has(index) { entries.push(aside) }
  }

  entries
}
