// What's aside as it's saved with a draft, and how what an earlier page saved is brought up to
// date.
import json { Json }
import ../reading/abbreviations { is_initial }
import ../reading/figure { Zeros }
import ../reading/pieces { pieces_of }
import ../reading/span { Span }
import ./asides { Aside, Hold, Successor, refreshed, with_successors }
import ./cards { Card, cards_in }
import ./findings { findings_in }
import ./senses { Sense, senses_of }
import ./tie_out { tie_out_of }
import ./warnings { Warning, described, figures_of, warning_on }

// Each field with a default is one that some earlier page didn't save. Unless it `knows_initials`,
// it was saved by a page that cut sentences at "U.K.".
pub data SavedAside {
  headline: Text,
  figures: List<Text>,
  senses: List<Sense>? = none,
  title: Text,
  words: Text,
  place: Span,
  spots: List<Span>,
  offset: Int? = none,
  hold: Hold = :chosen,
  knows_initials: Bool = false,
}

pub SavedAside is Json

pub fn saved_form(aside: Aside) -> SavedAside {
  Warning { headline, figures, senses, title, words, offset, place, spots } = aside.warning
  SavedAside {
    headline,
    figures,
    senses,
    title,
    words,
    place,
    spots,
    offset: if aside.fits_any_offset { none } else { offset },
    hold: aside.hold,
    knows_initials: true,
  }
}

// Brings the entries that were saved with this text up to date with how the page reads it.
pub fn up_to_date(saved: [SavedAside], cards: [Card], text: Str, zeros: Zeros) -> List<Aside> {
  // No kind of warning is added, and what this page saved is left as it is.
  claim every aside in result {
    any entry in saved { entry.headline == aside.warning.headline }
  }

  claim if every entry in saved { entry.senses is not none and entry.knows_initials } {
    result.map(saved_form) == saved
  }

  asides = saved.map(entry => aside_of(entry, zeros))
  if saved.all(entry => entry.knows_initials) { return asides }
  read_past_initials(asides, cards, text, zeros)
}

// An entry with no offset `fits_any_offset`, so the one that its warning is given is never read.
fn aside_of(entry: SavedAside, zeros: Zeros) -> Aside {
  claim result.warning.headline == entry.headline
  claim if entry.senses is not none {
    saved_form(result) == SavedAside { ..entry, knows_initials: true }
  }

  warning = Warning {
    headline: entry.headline,
    figures: entry.figures,
    senses: entry.senses else [],
    title: entry.title,
    words: entry.words,
    offset: entry.offset else 0,
    place: entry.place,
    spots: entry.spots,
  }

  Aside {
    warning: if entry.senses is none { read_again(warning, zeros) } else { warning },
    hold: entry.hold,
    fits_any_offset: entry.offset is none,
  }
}

// A page that saved no senses may also have missed or misread a figure. The warning's words are
// those that the analyst saw, so both are taken from them.
fn read_again(warning: Warning, zeros: Zeros) -> Warning {
  claim result.headline == warning.headline

  card =
    cards_read_from(warning.words, zeros).max_by(it => likeness(it, warning)) else return warning
  figures = figures_of(card).map(((mark, figure)) => described(mark, figure))
  Warning {
    ..warning,
    senses: senses_of(card),
    figures: warning.figures + figures.filter(figure => not warning.figures.has(figure)),
  }
}

fn cards_read_from(text: Str, zeros: Zeros) -> List<Card> {
  cards_in(findings_in(text, zeros), tie_out_of(text, zeros))
}

fn likeness(card: Card, warning: Warning) -> (Int, Bool, Bool) {
  (
    figures_of(card).count(((mark, figure)) => warning.figures.has(described(mark, figure))),
    card.headline() == warning.headline,
    card.title() == warning.title,
  )
}

// A card may have gained figures and words from the other side of "U.K.". So the draft is read as
// it used to be, and a card stays aside if the one that it's most like was, with the same warning.
fn read_past_initials(asides: [Aside], cards: [Card], text: Str, zeros: Zeros) -> List<Aside> {
  claim every entry in result {
    any aside in asides { aside.warning.headline == entry.warning.headline }
  }

  earlier = as_read_before_initials(text)
  if earlier == text { return asides }
  earlier_cards = cards_read_from(earlier, zeros)
  earlier_warnings = earlier_cards.filter_map(card => warning_on(card, earlier))
  entries = refreshed(asides.map(respelled), earlier_cards, earlier)
  successors = cards
    .filter_map(card => warning_on(card, text))
    .filter_map(shown => successor_for(shown, entries, earlier_warnings, earlier))
  with_successors(entries, successors)
}

// A card is most like the earlier warning with its headline that has the most figures in the same
// places. If that was aside, its entry gains the card's figures and senses.
fn successor_for(
  shown: Warning,
  entries: [Aside],
  warnings: [Warning],
  earlier: Str,
) -> Successor? {
  claim if result is some(successor) {
    any entry in entries { entry.warning.headline == successor.aside.warning.headline }
  }

  was = try warnings
    .filter(it => it.headline == shown.headline and spots_shared(it, shown) > 0)
    .max_by(it => spots_shared(it, shown))
  index = try entries.find_where(it => it.warning.place == was.place and it.covers(was, earlier))
  entry = entries[index]
  warning = Warning {
    ..shown,
    figures: entry.warning.figures + shown.figures,
    senses: entry.warning.senses + shown.senses,
  }

  Successor { index, aside: Aside { warning, hold: entry.hold } }
}

fn spots_shared(warning: Warning, other: Warning) -> Int {
  warning.spots.count(spot => other.has_figure_at(spot))
}

fn respelled(aside: Aside) -> Aside {
  claim result.warning.headline == aside.warning.headline

  title = as_read_before_initials(aside.warning.title)
  words = as_read_before_initials(aside.warning.words)
  Aside { ..aside, warning: Warning { ..aside.warning, title, words } }
}

// Respells a text so that this page reads it as the earlier one did, with each figure in its place.
// That saves keeping a second reader.
//
// The earlier page didn't know "plc.", so it becomes "plx.". It took initials a letter at a time,
// which this page does if they have hyphens, as in "U-K." and "U-S.". Their last period then ended
// the sentence, unless it followed E, G, I, S or U. This page only does the same because those five
// letters are abbreviations in reading/abbreviations.stet, and saved_asides.tests holds it to that.
fn as_read_before_initials(text: Str) -> Text {
  // A warning's words may be two lines, each without its last period.
  if text.has('\n') {
    return text.split('\n').list().map(as_read_before_initials).join("\n")
  }

  var bytes = Text(text).into_bytes()
  for piece in pieces_of(text) {
    if piece.text == "plc" { bytes[piece.span.end - 1] = 'x' }
    if not is_initial(piece.text) { continue }
    for edit byte in bytes[max(piece.span.start - 1, 0)..piece.span.end] {
      if byte == '.' { byte = '-' }
    }
  }

  bytes.utf8() else panic("only ASCII was changed")
}
