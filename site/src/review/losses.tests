// A loss with words that say what kind it is.
import ./helpers { Tenths, first_fix, millions, passage_outcomes, pick }

test "a move from a profit to a loss of some kind isn't a rise" {
  text = each(
    "Net income rose to a $2.0m net loss from a $1.0m profit.",
    "Earnings improved to a $2.0m operating loss from a $1.0m operating profit.",
    "EPS rose to a $0.20 per share loss from $0.10.",
  )
  expect passage_outcomes(text) == [:flagged(:direction)]
}

test "it's offered the word for a fall, and then adds up" {
  mended = "Net income fell to a $2.0m net loss from a $1.0m profit."
  expect first_fix(mended.replace("fell", "rose")) == some(mended)
  expect passage_outcomes(mended) == [:agrees]
}

test "a true move adds up, and a reserve for losses is no loss" {
  text = each(
    "Net income rose $3.0m to $1.0m from a $2.0m pre-tax loss.",
    "Net loss widened to a $2.0m net loss from a $1.0m net loss.",
    "Provisions rose to a $2.0m loan loss reserve from $1.0m.",
  )
  expect passage_outcomes(text) == [:agrees]
}

const kinds = """
  net|operating|pre-tax|pretax|after-tax|before-tax|per share|per-share|per diluted share|a share|gross|
  net operating|adjusted EBITDA|non-GAAP|underlying|statutory|total comprehensive|trading|quarterly|
  third-quarter|mark-to-market|one-off|(pre-tax)|Nordic shipping
  """

data Result { size: Tenths, is_loss: Bool, kind: u8 }

fn Result.tenths(self) -> Int {
  if @is_loss { -@size } else { @size }
}

fn Result.written(self, form: Str) -> Text {
  form
    .replace("<N>", millions(@size))
    .replace("<K>", pick(kinds, @kind))
    .replace("<R>", if @is_loss { "loss" } else { "profit" })
}

test "whatever kind a loss or a profit is, just the true word adds up" (
  start: Result,
  end: Result,
) {
  // Rounding could excuse the wrong word for a smaller move.
  if (end.tenths() - start.tenths()).abs() < 2 { return }
  form = each(
    "a <N> <K> <R>",
    "an operating <R> of <N>",
    "a pre-tax <R> of <N>",
    "a <R> per share of <N>",
    "a <R> before tax of <N>",
  )
  (rise, fall) = each(("rose", "fell"), ("improved", "worsened"))
  (right, wrong) = if end.tenths() > start.tenths() { (rise, fall) } else { (fall, rise) }
  move = "to {end.written(form)} from {start.written(form)}."
  expect (move, passage_outcomes("Earnings {right} {move}")) == (move, [:agrees])
  expect (move, passage_outcomes("Earnings {wrong} {move}")) == (move, [:flagged(:direction)])
}

test "a loss that's named some way before its figure is a loss too" {
  loss = each("a loss per share", "a loss from continuing operations", "a loss after tax")
  expect passage_outcomes("EPS was {loss} of $0.20, up from $0.10.") == [:flagged(:direction)]
  expect passage_outcomes(
    "Earnings per share were $0.10, against net loss per share of $0.20, down 50%."
  ) == [:flagged(:direction)]
}

test "a loss that only stands near a figure isn't that figure" {
  ending = each(
    " before credit losses",
    " amid heavy losses",
    " yet losses persisted",
    " reducing net losses",
    " (operating loss unknown)",
    " of net operating losses",
    " net operating loss carryforward",
    "\nnet loss was steady",
  )
  expect passage_outcomes("The balance fell to $4.1m from $4.6m{ending}.") == [:agrees]
}
