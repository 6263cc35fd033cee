// Costs that are written as negatives, from the sentence through to its verdict and its fixes.
import ./check { Outcome }
import ./fixes { fixes_for }
import ./helpers { Tenths, first_fix, millions, passage_outcomes, pick }

test "an expense in brackets increases when it gets larger" {
  right = "Interest expense increased $2.0 million, or 67%, to $(5.0) million from $(3.0) million."
  wrong = right.replace("increased", "decreased")
  expect passage_outcomes(right) == [:agrees]
  expect passage_outcomes(wrong) == [:flagged(:direction)]
  expect first_fix(wrong) == some(right)
}

test "cash used moves by its size, and net income or expense by its sign" {
  text = each(
    "Net cash used in investing activities increased to $(5.0) million from $(3.0) million.",
    "Other income (expense), net decreased $2.0 million to $(5.0) million from $(3.0) million.",
  )
  expect passage_outcomes(text) == [:agrees]
}

test "a change or a cause may be in brackets as the cost is, or because it lessens the cost" {
  text = each(
    "Tax expense changed by $(2.0)m to $(5.0)m from $(3.0)m.",
    "Tax expense increased $(2.0)m, or (67)%, to $(5.0)m from $(3.0)m.",
    "Tax expense decreased $(2.0)m, or (40)%, to $(3.0)m from $(5.0)m.",
    "Costs rose to $(5.5)m from $(3.0)m, due to $(2.0)m from rent and $(0.5)m from fuel.",
    "Costs rose to $(4.5)m from $(3.0)m, due to $2.0m from rent and $(0.5)m from fuel.",
  )
  expect passage_outcomes(text) == [:agrees]
  expect passage_outcomes(text.replace("2.0", "3.0")) is [:flagged(:change | :causes)]
}

test "there's no telling whether a cost improved from one figure in brackets" {
  (percent, end) = each(("40%", "$(3.0)m"), ("67%", "$(5.0)m"))
  expect passage_outcomes("Tax expense improved $2.0m, or {percent}, to {end}.")
    == [:word_unchecked]
}

const costs = """
  Interest expense|Interest expense, net|Income tax expenses|Cost of sales|Finance costs (net)|
  In Q3, costs, including fees,|Net cash used in investing activities|Cash used by operations|
  In Q3 cash used in financing
  """
const verbs = "increased|decreased|rose|fell|was up|was down|improved|worsened|changed"

table Notation | opening: Str | closing: Str {
  inner        | "$("         | ")m"
  outer        | "($"         | "m)"
  hyphen       | "-$"         | "m"
  after_dollar | "$−"         | "m"
}

fn Notation.negative(self, tenths: Int) -> Text {
  "{@opening}{tenths / 10}.{tenths % 10}{@closing}"
}

data Move { subject: u8, verb: u8, start: Tenths, end: Tenths, wrong_change: Tenths? }

fn Move.written(self, level: fn(Int) -> Text) -> Text {
  change = millions(if @wrong_change is some(wrong) { wrong } else { (@end - @start).abs() })
  "{pick(costs, @subject)} {pick(verbs, @verb)} {change} to {level(@end)} from {level(@start)}."
}

test "a cost has the same verdict whether or not it's written as a negative" (
  move: Move,
  notation: Notation,
) {
  text = move.written(tenths => notation.negative(tenths))
  expect passage_outcomes(text) == passage_outcomes(move.written(millions))
}

test "a start or an end that's offered keeps the analyst's brackets or sign" (
  move: Move,
  notation: Notation,
) {
  text = move.written(tenths => notation.negative(tenths))
  fixes = fixes_for(text, 0, :exact)
  expect fixes.is_empty() == (passage_outcomes(text) is not [:flagged(_)])
  for fix in fixes.filter(fix => fix.proposal.suspect is :figure(:start | :end)) {
    offered = fix.proposal.offered
    expect offered.starts_with(notation.opening) and offered.has(')') == notation.closing.has(')')
  }
}

test "any other negative figure rises towards zero" (
  near: Tenths,
  gap: Tenths,
  notation: Notation,
) {
  subject = each(
    "Other income (expense), net",
    "Income after interest expense",
    "Net cash provided by (used in) operations",
    "Net cash (used in) provided by operations",
    "Net debt",
  )
  move = "to {notation.negative(near)} from {notation.negative(near + gap)}"
  expect passage_outcomes("{subject} increased {move}.") == [:agrees]
  expect passage_outcomes("{subject} decreased {move}.") == [:flagged(:direction)]
}

test "a cost with only an end in brackets may fit either way" {
  text = "Interest expense increased $2.0 million, or 67%, to $(5.0) million."
  expect passage_outcomes(text) == [:word_unchecked]
  expect passage_outcomes(text.replace("67%", "50%")) == [:flagged(:percent)]
  expect fixes_for(text.replace("67%", "50%"), 0, :exact).map(fix => fix.proposal.offered)
    == ["$1.7 million", "67%", "$(6.0) million"]
}

// The other figure is the smaller one or the larger, and the percentage is worked out from that.
test "a cost with one negative figure is flagged just when it fits neither way" (
  move: Move,
  notation: Notation,
) {
  (from, to) = (100 + move.start, 100 + move.end)
  if from == to { return }
  size = (to - from).abs()
  percent = (200 * size + from) / (2 * from)
  change = each(millions(size), Notation.inner.negative(size))
  level = each("to {notation.negative(to)}", "from {notation.negative(from)}")
  opening = "{pick(costs, move.subject)} {pick(verbs, move.verb)} {change}"
  text = "{opening}, or {percent}%, {level}."
  expected: Outcome = if text.contains("changed") { :agrees } else { :word_unchecked }
  expect (text, passage_outcomes(text)) == (text, [expected])

  // That percentage would take a start of almost nothing.
  if (size - to).abs() > 2 {
    expect passage_outcomes("{opening}, or 99,000%, {level}.") == [:flagged(:percent)]
  }
}

const linked_costs = """
  Costs associated with the merger|Expenses related to the sale of Acme|Interest expense on debt|
  Costs attributable to the merger|Spending on marketing costs
  """

test "a negative that may be a cost is only checked for its figures" (
  move: Move,
  notation: Notation,
) {
  expect passage_outcomes("Costs associated with the merger increased to $(5.0)m from $(3.0)m.")
    == [:word_unchecked]

  size = (move.end - move.start).abs()
  opening = "{pick(linked_costs, move.subject)} {pick(verbs.replace("|changed", ""), move.verb)}"
  levels = "to {notation.negative(move.end)} from {notation.negative(move.start)}"
  expect passage_outcomes("{opening} {millions(size)} {levels}.") == [:word_unchecked]
  expect passage_outcomes("{opening} {millions(size + 2)} {levels}.") == [:flagged(:change)]
}

test "a subject with no deciding word is still checked unless it's a negative cost" {
  (subject, move) = each(
    ("Costs associated with the merger", "to $5.0m from $3.0m"),
    ("Loss on settlement of legal costs", "to $(5.0)m from $(3.0)m"),
    ("Return on low-cost funds", "to (3.0)% from (5.0)%"),
  )
  expect passage_outcomes("{subject} increased {move}.") == [:agrees]
  expect passage_outcomes("{subject} decreased {move}.") == [:flagged(:direction)]
}
