// A figure's own brackets or minus sign, beside words that also speak of a sign.
import ./better_or_worse { Tenths, millions, outcomes, pick }

test "net (loss) income goes by its signs" {
  expect outcomes("Net (loss) income rose to $(5.0)m from $4.0m.") == [:flagged(:direction)]
  expect outcomes("Net (loss) income fell $9.0m to $(5.0)m from $4.0m.") == [:agrees]
}

const results = """
  Net income|Net income (loss)|Net (loss) income|(Loss) earnings per share|Gain (loss) on disposal|
  Operating (loss)/profit|Net loss/income|Income/loss before tax
  """

fn accounted(tenths: Int) -> Text {
  if tenths < 0 { "({millions(-tenths)})" } else { millions(tenths) }
}

fn move_between(start: Int, end: Int, verb: Str) -> Text {
  "{verb} {millions((end - start).abs())} to {accounted(end)} from {accounted(start)}"
}

test "a line that may be a profit or a loss moves by its signs" (
  subject: u8,
  from: Tenths,
  to: Tenths,
) {
  (start, end) = (from * each(1, -1), to * each(1, -1))
  if start == end { return }
  (right, wrong) = if end > start { ("rose", "fell") } else { ("fell", "rose") }
  expect outcomes("{pick(results, subject)} {move_between(start, end, right)}.") == [:agrees]
  expect outcomes("{pick(results, subject)} {move_between(start, end, wrong)}.")
    == [:flagged(:direction)]
}

test "a loss with brackets on just one figure is neither flagged nor ticked" (
  from: Tenths,
  to: Tenths,
) {
  subject = each("Net loss", "Loss per share", "The deficit", "Stop-loss income")
  (start, end) = each((from + 0, -to), (-from, to + 0))
  move = move_between(start, end, each("rose", "fell"))
  expect outcomes("{subject} {move}.") == [:unchecked]
}

test "a loss that's attributable to its owners moves by its size" {
  right = "Net loss attributable to common stockholders decreased $0.5 million to $(4.1) million "
    + "from $(4.6) million."
  expect outcomes(right) == [:agrees]
  expect outcomes(right.replace("decreased", "increased")) == [:flagged(:direction)]
}
