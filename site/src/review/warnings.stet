// What a card warns of, and where, in a form that can be compared from one edit to the next.
import ../reading/figure { Figure }
import ../reading/span { Span }
import ./cards { Card }
import ./marks { Mark, mark_for }
import ./senses { Sense, senses_of }

pub data Warning {
  headline: Text,

  // Each gives a part and a value, whatever the figure's style.
  figures: List<Text>,

  // What its direction words say.
  senses: List<Sense>,

  // If it's moved, it's known by its `title`, its `words` and its `offset` into those.
  title: Text,
  words: Text,
  offset: Int,

  // Where its statement or its first sentence stands, and where its figures do.
  place: Span,
  spots: List<Span>,
}

// It's none if the card is neither flagged nor in doubt.
pub fn warning_on(card: Card, text: Str) -> Warning? {
  if card.status() is not :flagged | :doubt { return none }
  figures = figures_of(card)
  Warning {
    headline: card.headline(),
    figures: figures.map(((mark, figure)) => described(mark, figure)),
    senses: senses_of(card),
    title: card.title(),
    words: words_of(card, text),
    offset: offset_of(card),
    place: place_of(card),
    spots: figures.map(((_, figure)) => figure.span),
  }
}

pub fn Warning.has_figure_at(self, spot: Span) -> Bool { @spots.any(it => it.overlaps(spot)) }

// A share's tied amounts are left out, since it mustn't come back as other sentences change.
pub fn figures_of(card: Card) -> List<(Mark, Figure)> {
  match card {
    :statement(finding) => finding.check.statement.figures().map(
      ((role, figure)) => (
        mark_for(role),
        Figure { ..figure, span: figure.span.moved(finding.offset) },
      )
    )
    :tie(:two_values(_, group)) => group.amounts.map(amount => (Mark.value, amount.figure))
    :tie(:share(check)) => [(Mark.share, check.share.percent.figure)]
      + [check.share.part, check.share.base].filter_map(source => if source is :own(amount) {
        some((Mark.value, amount.figure))
      } else {
        none
      })
  }
}

pub fn described(mark: Mark, figure: Figure) -> Text {
  sign = if figure.sign == :minus { "-" } else { "" }
  "{mark.name} {figure.unit.name} {sign}{figure.currency}{figure.value}"
}

// A measure may have any number of values, so it goes by its first and its last.
fn words_of(card: Card, text: Str) -> Text {
  match card {
    :statement(finding) => finding.passage.trim()
    :tie(:two_values(_, group)) => [group.amounts[0], group.amounts[group.amounts.size - 1]]
      .map(amount => amount.sentence.text_in(text))
      .join("\n")
    :tie(:share(check)) => check.share.percent.sentence.text_in(text)
  }
}

fn offset_of(card: Card) -> Int {
  match card {
    :statement(finding) => finding.check.statement.span.start
    :tie(_) => card.start() - place_of(card).start
  }
}

fn place_of(card: Card) -> Span {
  match card {
    :statement(finding) => finding.span()
    :tie(:two_values(_, group)) => group.amounts[0].sentence
    :tie(:share(check)) => check.share.percent.sentence
  }
}
