// The warnings that the analyst has set aside, and how each card stands once they're allowed for.
import json { Json }
import ../reading/figure { Figure }
import ../reading/span { Span }
import ./cards { Card }
import ./findings { Status }
import ./marks { Mark, mark_for }

// What a card warns of, and where. Its `figures` each give a part and a value, whatever their
// style, and its `spots` are where they stand in the draft. Its `words` know it wherever it's been
// moved.
pub data Warning { headline: Text, figures: List<Text>, spots: List<Span>, words: Text }
pub Warning is Json

// It's none if the card is neither flagged nor in doubt.
fn warning_on(card: Card, text: Str) -> Warning? {
  if card.status() is not :flagged | :doubt { return none }
  figures = figures_of(card)
  Warning {
    headline: card.headline(),
    figures: figures.map(((mark, figure)) => described(mark, figure)),
    spots: figures.map(((_, figure)) => figure.span),
    words: "{card.title()}\n{sentences_of(card, text)}",
  }
}

// A share's tied amounts are left out, since it mustn't come back as other sentences change.
fn figures_of(card: Card) -> List<(Mark, Figure)> {
  match card {
    :statement(finding) => finding.check.statement.figures().map(
      ((role, figure)) => (
        mark_for(role),
        Figure { ..figure, span: figure.span.moved(finding.offset) },
      )
    )
    :tie(:two_values(_, group)) => group.amounts.map(amount => (Mark.value, amount.figure))
    :tie(:share(check)) => [(Mark.share, check.share.percent.figure)]
      + [check.share.part, check.share.base].filter_map(source => if source is :own(amount) {
        some((Mark.value, amount.figure))
      } else {
        none
      })
  }
}

fn described(mark: Mark, figure: Figure) -> Text {
  sign = if figure.sign == :minus { "-" } else { "" }
  "{mark.name} {figure.unit.name} {sign}{figure.currency}{figure.value}"
}

// A measure may have any number of values, so it goes by its first and its last.
fn sentences_of(card: Card, text: Str) -> Text {
  match card {
    :statement(finding) => finding.passage.trim()
    :tie(:two_values(_, group)) => [group.amounts[0], group.amounts[group.amounts.size - 1]]
      .map(amount => amount.sentence.text_in(text))
      .join("\n")
    :tie(:share(check)) => check.share.percent.sentence.text_in(text)
  }
}

// Another headline, or a figure that the analyst hasn't seen there, may be a new mistake.
fn Warning.covers(self, shown: Warning) -> Bool {
  @headline == shown.headline
    and shown.figures.all(figure => @figures.has(figure))
    and (@words == shown.words or @is_at(shown))
}

fn Warning.is_at(self, shown: Warning) -> Bool {
  @spots.any(spot => shown.spots.any(other => spot.start <= other.end and other.start <= spot.end))
}

pub fn statuses_of(cards: [Card], asides: [Warning], text: Str) -> List<Status> {
  cards.map(card => status_of(card, asides, text))
}

fn status_of(card: Card, asides: [Warning], text: Str) -> Status {
  if asides.is_empty() { return card.status() }
  shown = warning_on(card, text) else return card.status()
  if asides.any(aside => aside.covers(shown)) { :aside } else { card.status() }
}

pub fn with_aside(asides: [Warning], card: Card, text: Str) -> List<Warning> {
  asides + [warning_on(card, text) else return asides]
}

pub fn without_aside(asides: [Warning], card: Card, text: Str) -> List<Warning> {
  shown = warning_on(card, text) else return asides
  asides.filter(aside => not aside.covers(shown))
}
