// A sentence such as "This represents an increase of 22%", from the draft through to its fixes.
import ./check { Outcome }
import ./findings { findings_in }
import ./fixes { fixes_for }
import ./helpers { Tenths, draft_outcomes, millions, pick }

fn offers(draft: Str) -> List<Text> {
  fixes_for(findings_in(draft, :in_long_numbers)[0].passage, 0, :in_long_numbers)
    .map(fix => fix.proposal.offered)
}

const revenue = "Revenue was $4.6m, compared with $4.1m."

test "the next sentence's figure is held to the statement, and the two have one card" {
  (next, problem, wrong, right) = each(
    ("This represents an increase of 22%.", Outcome.flagged(:percent), "22%", "12%"),
    ("The increase of $0.9m was due to price.", Outcome.flagged(:change), "$0.9m", "$0.5m"),
    ("The $0.9m increase was due to price.", Outcome.flagged(:change), "$0.9m", "$0.5m"),
    (
      "This represents a decrease of 12%.",
      Outcome.flagged(:direction),
      "a decrease",
      "an increase",
    ),
    (
      "The decrease of $0.5m was due to price.",
      Outcome.flagged(:direction),
      "decrease",
      "increase",
    ),
  )
  expect draft_outcomes("{revenue} {next}") == [problem]
  expect offers("{revenue} {next}")[0] == right
  expect draft_outcomes("{revenue} {next.replace(wrong, right)}") == [:agrees]
}

test "a repeated change or percentage has to fit too" {
  text = "Revenue rose $0.5m. The $0.9m increase was due to price."
  expect draft_outcomes(text) == [:flagged(:repeat)]
  expect offers(text) == ["$0.9m", "$0.5m"]
  expect draft_outcomes(text.replace("$0.9m", "$520k")) == [:agrees]

  // Each of these fits the start and the end, but they can't be equal.
  both = "Revenue rose 11% to $4.6m from $4.1m. This represents an increase of 14%."
  expect draft_outcomes(both) == [:flagged(:repeat)]
  expect draft_outcomes("Margin rose 2 points. The 200 basis point increase was due to mix.")
    == [:agrees]
}

test "two stale repeats are mended in turn" {
  text = "Revenue rose $0.5m, or 12%, to $4.6m from $4.1m. The increase of $0.9m, or 22%, was due to price."
  expect offers(text) == ["$0.5m"]
  expect offers(text.replace("$0.9m", "$0.5m")) == ["12%"]
}

test "several follow in turn, and the last brings its causes" {
  chain = "{revenue} This represents an increase of 12%."
  opening = each("The increase of $0.5m", "The $0.5m increase in revenue", "The increase")
  text = "{chain} {opening} was due to $0.3m from price and $0.2m from mix."
  expect draft_outcomes(text) == [:agrees]
  expect draft_outcomes(text.replace("$0.3m", "$0.8m")) == [:flagged(:causes)]
  expect draft_outcomes("{chain} {opening.replace("increase", "decline")} was due to price.")
    == [:flagged(:direction)]
}

test "a repeat is left out with the change per share that it repeats" {
  expect draft_outcomes(
    "Profit rose $0.05 per share to $0.55. The $0.05 increase was due to $3m from price."
  ) == [:unchecked]
}

test "a lone value is enough of a statement to join" {
  expect draft_outcomes("Revenue was $4.6m. This represents an increase of $0.5m, or 22%.")
    == [:flagged(:percent)]
}

test "a sentence that's excluded, or that qualifies its figure, is checked alone" {
  next = each(
    "This represents an increase of 22% at constant currency.",
    "This represents an increase of 22%, excluding Acme.",
    "This represents an increase of 22% including Acme.",
    "This represents an increase of 22%, after adjusting for FX.",
    "This represents an increase of 22%, which excludes FX.",
    "This represents an increase of 22% per share.",
    "This represents an increase of 22% on 2024.",
    "This represents an increase of 22% from $3.8m.",
    "This represents an organic increase of 22%.",
    "This represents a price increase of 22%.",
    "The $0.9m increase in costs was due to rent.",
    "The $0.9m increase in costs was due to $0.3m from rent and $0.2m from wages.",
    "The increase of $0.9m from last quarter was due to price.",
    "The increase of $0.9m was in Europe.",
    "The increase of $0.9m was partly offset by FX.",
    "The increase of $0.9m is expected to come from price.",
    "The increase of €0.9m was due to price.",
    "An increase of $0.9m was due to price.",
    "Growth of 22% was driven by price.",
  )
  text = "{revenue} {next}"
  expect (text, draft_outcomes(text)) == (text, draft_outcomes(revenue) + draft_outcomes(next))
}

test "a cause's own increase isn't the statement's" {
  expect draft_outcomes("{revenue} This reflects an increase of 22% in volume.") == [:unchecked]
}

test "it is alone after a sentence that has something else that it may be about" {
  before = each(
    "Revenue rose to $4.6m from $4.1m, driven by price.",
    "Revenue rose to $4.6m from $4.1m, while costs fell.",
    "Revenue was $4.6m against a budget of $4.1m.",
    "Revenue rose to $4.6m from $4.1m, against costs of $3.0m.",
    "Revenue growth slowed to 8% from 12%.",
    "Profit rose $0.05 per share.",
    "Margin was 30%, compared with 28%.",
    "{revenue} The increase of $0.5m was due to price.",
    "{revenue} Costs were steady.",
    "{revenue}\n",
  )
  next = "This represents an increase of $0.9m."
  text = "{before}\n{next}"
  expect (text, draft_outcomes(text)) == (text, draft_outcomes(before) + draft_outcomes(next))
}

const forms = """
  This represents a <N> of <F>, driven by|This was a sharp <F> <N>, due to|
  The <N> of <F> was due to|The <F> <N> reflects|This <N> of <F> was driven by
  """

test "it has the verdict that it would have in the statement's own sentence" (
  start: Tenths,
  end: Tenths,
  slips: [Bool; 2],
  picks: [u8; 5],
) {
  subject = pick("Sales|Costs|Net loss|Headcount", picks[0])
  move = pick("was <E>, compared with <S>|changed from <S> to <E>", picks[1])
  statement = "{subject} {move.replace("<S>", millions(start)).replace("<E>", millions(end))}"
  size = (end - start).abs()
  (change, percent) = (millions(size + if slips[0] { 3 } else { 0 }), "{100 * size / start}%")
  figure = pick("{change}|{percent}|about {percent}|{change} ({percent})", picks[2])
  noun = pick("increase|decrease|improvement|decline", picks[3])
  causes = "{millions(size + if slips[1] { 9 } else { 1 })} from price, offset by $0.1m from FX."
  text = "{statement}. {pick(forms, picks[4]).replace("<N>", noun).replace("<F>", figure)} {causes}"
  plain = "{statement}, a {noun} of {figure}, due to {causes}"
  expect (text, draft_outcomes(text)) == (text, draft_outcomes(plain))
}
