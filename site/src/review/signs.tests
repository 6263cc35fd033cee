// A figure's own brackets or minus sign, beside words that also speak of a sign.
import ./helpers { Tenths, first_fix, millions, passage_outcomes, pick }

test "net (loss) income goes by its signs" {
  expect passage_outcomes("Net (loss) income rose to $(5.0)m from $4.0m.") == [:flagged(:direction)]
  expect passage_outcomes("Net (loss) income fell $9.0m to $(5.0)m from $4.0m.") == [:agrees]
}

const results = """
  Net income|Net income (loss)|Net (loss) income|(Loss) earnings per share|Gain (loss) on disposal|
  Operating (loss)/profit|Net loss/income|Income/loss before tax
  """

fn accounted(tenths: Int) -> Text {
  if tenths < 0 { "({millions(-tenths)})" } else { millions(tenths) }
}

fn move_between(start: Int, end: Int, verb: Str) -> Text {
  "{verb} {millions((end - start).abs())} to {accounted(end)} from {accounted(start)}"
}

test "a line that may be a profit or a loss moves by its signs" (
  subject: u8,
  from: Tenths,
  to: Tenths,
) {
  (start, end) = (from * each(1, -1), to * each(1, -1))
  if start == end { return }
  (right, wrong) = if end > start { ("rose", "fell") } else { ("fell", "rose") }
  expect passage_outcomes("{pick(results, subject)} {move_between(start, end, right)}.")
    == [:agrees]
  expect passage_outcomes("{pick(results, subject)} {move_between(start, end, wrong)}.")
    == [:flagged(:direction)]
}

test "a loss with brackets on just one figure is neither flagged nor ticked" (
  from: Tenths,
  to: Tenths,
) {
  subject = each("Net loss", "Loss per share", "The deficit", "Stop-loss income")
  (start, end) = each((from + 0, -to), (-from, to + 0))
  move = move_between(start, end, each("rose", "fell"))
  expect passage_outcomes("{subject} {move}.") == [:unchecked]
}

test "a loss that's attributable to its owners moves by its size" {
  right = "Net loss attributable to common stockholders decreased $0.5 million to $(4.1) million "
    + "from $(4.6) million."
  expect passage_outcomes(right) == [:agrees]
  expect passage_outcomes(right.replace("decreased", "increased")) == [:flagged(:direction)]
}

const losses = "Net loss|Operating losses|Net loss per share|In Q3, the net loss"
const owners = """
  attributable to common stockholders|attributable to Acme, Inc.|attributable to the parent|
  attributable to Class A and Class B holders
  """

// With these, the subject's deciding word may not be "loss".
const loss_qualifiers = """
  available to common stockholders|on disposal|caused by storms|due to the fire|
  including discontinued operations|, excluding one-offs,|from fees, interest and tax
  """

data LossMove { picks: [u8; 3], start: Tenths, end: Tenths, is_in_brackets: Bool }

fn LossMove.told(self, qualifiers: Str, verb: Str) -> Text {
  (start, end) = if @is_in_brackets { (-@start, -@end) } else { (@start + 0, @end + 0) }
  move = pick(
    "{move_between(start, end, verb)}|was {accounted(end)}, and {verb} to {accounted(end)} from {accounted(start)}",
    @picks[2],
  )
  "{pick(losses, @picks[0])} {pick(qualifiers, @picks[1])} {move}."
}

test "a loss moves by its size, whatever else its name says" (move: LossMove) {
  if move.start == move.end { return }
  is_larger = move.end > move.start
  (qualifiers, larger, smaller) = each(
    (owners, "increased", "decreased"),
    (owners, "worsened", "improved"),
    (loss_qualifiers, "increased", "decreased"),
  )
  right = move.told(qualifiers, if is_larger { larger } else { smaller })
  wrong = move.told(qualifiers, if is_larger { smaller } else { larger })
  expect (right, passage_outcomes(right)) == (right, [:agrees])
  expect (wrong, passage_outcomes(wrong)) == (wrong, [:flagged(:direction)])
}

test "a loss that's only mentioned doesn't make another figure move by its size" {
  opening = each("Losses mounted, and", "While losses in Europe mounted,", "Credit losses aside,")
  expect passage_outcomes("{opening} cash flow rose to $(3)m from $(5)m.") == [:agrees]
  expect passage_outcomes("Losses {each("caused", "led")} cash flow to fall to $(5)m from $(3)m.")
    == [:agrees]
}

test "after a move, what a loss is attributable to is still its causes" {
  expect passage_outcomes("Sales fell $9m, a loss attributable to $3m from price and $1m from mix.")
    == [:flagged(:causes)]
}

test "a loss for a period that ends on a date moves by its size" {
  right = "Net loss for the three months ended June 30, 2026 decreased to $(3.0)m from $(5.0)m."
  expect passage_outcomes(right) == [:agrees]
  expect passage_outcomes(right.replace("decreased", "increased")) == [:flagged(:direction)]
}

const periods = """
  for the year ended December 31, 2026|for the quarter ended Sept. 30, 2026,|as of June 30, 2026|
  for the 13 weeks ended 4 April, 2026|for Q3, 2026|from January 1, 2026 to March 31, 2026
  """

test "naming a period doesn't change how a negative figure moves" (
  from: Tenths,
  to: Tenths,
  picks: [u8; 2],
) {
  subject = pick("{losses}|Accumulated deficit|Net cash outflow|Net income|Tax expense", picks[0])
  move = move_between(-from, -to, each("increased", "decreased", "improved"))
  text = "{subject} {pick(periods, picks[1])} {move}."
  expect (text, passage_outcomes(text)) == (text, passage_outcomes("{subject} {move}."))
}

test "an increase in a loss goes by size, even if the loss is named again" {
  both = "Net loss was $5.0m, compared with a net loss of $3.0m"
  wrong = each("{both}. The decrease was due to price.", "{both}, a decrease of $2.0m.")
  right = wrong.replace("a decrease", "an increase").replace("decrease", "increase")
  expect passage_outcomes(wrong) == [:flagged(:direction)]
  expect first_fix(wrong) == some(right)
  expect passage_outcomes(right) == [:agrees]
}

test "naming a loss again makes no difference to an increase or a decrease" (
  from: Tenths,
  to: Tenths,
  subject: u8,
) {
  sign = each(1, -1)
  opening = "{pick(losses, subject)} was {accounted(sign * to)}, compared with"
  closing = "{accounted(sign * from)}. The {each("increase", "decrease")} was due to price."
  text = "{opening} a loss of {closing}"
  expect (text, passage_outcomes(text)) == (text, passage_outcomes("{opening} {closing}"))
}

test "it's still open if a figure isn't a loss, or with another word" {
  text = each(
    "Net loss was $5.0m, compared with a profit of $3.0m, a decrease of $8.0m.",
    "Net loss was $5.0m, down $2.0m from a net loss of $3.0m.",
    "Net loss was $5.0m, compared with a net loss of $3.0m, a decline of $2.0m.",
  )
  expect passage_outcomes(text) == [:word_unchecked]
}

test "income that's a loss still goes by its sign" {
  text = "Net income was a loss of $5.0m, compared with a loss of $3.0m, a decrease of $2.0m."
  expect passage_outcomes(text) == [:agrees]
}
