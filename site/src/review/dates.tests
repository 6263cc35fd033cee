// Dates that stand between a move's figures.
import ./check { checks_in }
import ./helpers { Tenths, millions, passage_outcomes, pick }

// The words of the start and the end, in a text that has just one statement.
fn levels(text: Str) -> List<Text> {
  [check] = checks_in(text, :in_long_numbers) else return []
  [check.statement.start, check.statement.end].filter_map(level => level?.span.text_in(text))
}

test "a fall with a date between its figures isn't a rise" {
  (text, start, end) = each(
    (
      "Cash rose $2.0m, or 17%, to $10.0m at June 30, 2026 from $12.0m at December 31, 2025.",
      "$12.0m",
      "$10.0m",
    ),
    (
      "Revenue rose $0.5m, or 11%, from $4.6m for the year ended December 31, 2025 to $4.1m for the year ended December 31, 2026.",
      "$4.6m",
      "$4.1m",
    ),
    ("Cash rose from $10.0m at Dec. 31, 2025 to $8.0m at June 30, 2026.", "$10.0m", "$8.0m"),
    ("Cash rose to $10.0m as of June 30 from $12.0m.", "$12.0m", "$10.0m"),
    ("Cash rose to $10.0m as of 30 June from $12.0m.", "$12.0m", "$10.0m"),
  )
  expect passage_outcomes(text) == [:flagged(:direction)]
  expect levels(text) == [start, end]
  expect passage_outcomes(text.replace("rose", "fell")) == [:agrees]
}

type Day = Int where 1 <= it <= 28

data Date { day: Day, picks: [u8; 4] }

const months = """
  January|February|March|April|May|June|July|August|September|October|November|December|
  Jan.|Feb.|Mar.|Apr.|Jun.|Jul.|Aug.|Sep.|Sept.|Oct.|Nov.|Dec.|Jan|Jun|Sept|Dec
  """

const settings = """
  _at <>|_as of <>|_as at <>|_on <>|_for the year ended <>|_for the three months ended <>|
  _in the quarter ended on <>|_in the year to <>|_(<>)|_(as of <>)|, as of <>,|, at <>|, on <>|_at <>,
  """

fn Date.written(self) -> Text {
  month = pick(months, @picks[0])
  day = pick("{month} {@day}|{@day} {month}|{month} {@day}th|the {@day}th of {month}", @picks[1])
  year = ["", " 2026", ", 2026"][@picks[2] % 3]
  pick(settings, @picks[3]).replace("_", " ").replace("<>", day + year)
}

test "a move is read the same with any dates as with none" (
  first: Date,
  second: Date,
  start: Tenths,
  end: Tenths,
) {
  (from, to, by) = (millions(start), millions(end), millions((end - start).abs()))
  template = each(
    "Cash rose to {to}<1> from {from}<2>.",
    "Cash fell {by} from {from}<1> to {to}<2>.",
    "Cash rose {by}<1> to {to}<2> from {from}.",
    "Cash was {to}<1>, up from {from}<2>.",
    "Cash was {to}<1>, compared with {from}<2>, an increase of {by}.",
    "Net loss improved to {to}<1> from {from}<2>, due to {by} from price.",
  )
  plain = template.replace("<1>", "").replace("<2>", "")
  text =
    template.replace("<1>", first.written()).replace("<2>", second.written()).replace(",,", ",")
  expect (text, levels(text)) == (text, [from, to])
  expect (text, passage_outcomes(text)) == (text, passage_outcomes(plain))
}

test "a year that begins a name, or a month in a reason, is no date" {
  expect levels("Cash rose to $10.0m in June, 2026 from $12.0m.") == ["$12.0m", "$10.0m"]
  expect passage_outcomes("Cash rose to $10.0m in June, 2027 notes having been repaid from $12.0m.")
    == [:unchecked]
  expect passage_outcomes("Cash rose to $10.0m from $9.0m on June sales up 3%.")
    == [:agrees, :unchecked]
}
