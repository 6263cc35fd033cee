// A sentence such as "The increase was due to…", from the draft through to the verdict.
import ./check { Outcome }
import ./findings { findings_in }
import ./fixes { fixes_for }
import ./helpers { Tenths, draft_outcomes, millions, pick }

// The draft as it is once the first fix is chosen. Its first passage has to begin it.
fn mended(draft: Str) -> Text? {
  fixes = fixes_for(findings_in(draft, :in_long_numbers)[0].passage, 0, :in_long_numbers)
  (try fixes.first()).proposal.replacement.applied_to(draft)
}

test "an increase isn't accepted for a fall because it's in the next sentence" {
  move = each(
    "Revenue was $4.1 million, compared with $4.6 million.",
    "Net sales decreased 11% to $4.1m from $4.6m.",
  )
  causes = each(
    "due to $0.3 million from price and $0.2 million from volume.",
    "driven by:\n- $0.3 million from price\n- $0.2 million from volume",
    "primarily due to lower volumes.",
  )
  text = "{move} The increase was {causes}"
  right = "{move} The decrease was {causes}"
  expect draft_outcomes(text) == [:flagged(:direction)]
  expect mended(text) == some(right)
  expect draft_outcomes(right) == [:agrees]
}

test "the word isn't held to a statement in another paragraph" {
  expect draft_outcomes(
    "Net sales decreased 11% to $4.1m from $4.6m.\n\nThe increase was primarily due to lower volumes."
  ) == [:agrees]
}

test "with no start and no end, the word is held to the verb" {
  (verb, wrong, right) = each(
    ("fell", "increase", "decrease"),
    ("rose", "decrease", "increase"),
    ("fell", "improvement", "deterioration"),
  )
  text = "Revenue {verb} $0.5m. This {wrong} was due to lower volumes."
  expect draft_outcomes(text) == [:flagged(:direction)]
  expect mended(text) == some(text.replace(wrong, right))
}

test "the rules for rounding and for better and worse apply to it" {
  (text, outcome) = each(
    (
      "Revenue was $4.6m, compared with $5m. The increase was due to price.",
      Outcome.doubt(:direction),
    ),
    (
      "Profit was $4.1m, compared with $4.6m. The improvement was due to price.",
      Outcome.flagged(:direction),
    ),
    (
      "Headcount was 120, compared with 150. The improvement was due to automation.",
      Outcome.word_unchecked,
    ),
  )
  expect draft_outcomes(text) == [outcome]
}

test "a loss and a cost in brackets move by their size" {
  (move, right, wrong) = each(
    ("Net loss was $(3.0)m, compared with $(5.0)m.", "decrease", "increase"),
    ("Interest expense was $(5.0)m, compared with $(3.0)m.", "increase", "decrease"),
  )
  causes = each("$1.5m from price and $0.5m from volume", "$1.5m from rates and $0.5m from fees")
  expect draft_outcomes("{move} The {right} was due to {causes}.") == [:agrees]
  expect draft_outcomes("{move} The {wrong} was due to {causes}.") == [:flagged(:direction)]
}

// `grows_well` says whether a larger figure is better.
table Thing | subject: Str       | opening: Str | closing: Str | grows_well: Bool {
  revenue   | "Total revenue"    | "$"          | "m"          | true
  profit    | "In Q3, profit"    | "$"          | "m"          | true
  debt      | "Net debt"         | "$"          | "m"          | false
  loss      | "Net loss"         | "$"          | "m"          | false
  negative  | "Net loss"         | "$("         | ")m"         | false
  bracketed | "Interest expense" | "$("         | ")m"         | false
  signed    | "Cost of sales"    | "-$"         | "m"          | false
}

fn Thing.level(self, tenths: Int) -> Text { "{@opening}{tenths / 10}.{tenths % 10}{@closing}" }

// The move is `first` plus `second` in size.
data Move {
  thing: Thing,
  low: Tenths,
  first: Tenths,
  second: Tenths,
  is_rise: Bool,
  picks: [u8; 4],
}

fn Move.told(self) -> Text {
  (low, high) = (@thing.level(@low), @thing.level(@low + @first + @second))
  (start, end) = if @is_rise { (low, high) } else { (high, low) }
  verb = if @is_rise { "rose" } else { "fell" }
  figures = pick(
    """
      was {end}, compared with {start}|{verb} to {end} from {start}|changed from {start} to {end}|
      {verb} {millions(@first + @second)} to {end} from {start} a year ago|
      for the three months ended June 30, 2026 was {end} versus {start} in 2025
      """,
    @picks[0],
  )
  "{@thing.subject} {figures}."
}

fn Move.noun(self, is_true: Bool) -> Text {
  says_rise = @is_rise == is_true
  judgment = if says_rise == @thing.grows_well { "improvement" } else { "deterioration" }
  nouns = if says_rise { "increase|rise|jump|growth" } else { "decrease|decline|drop|reduction" }
  pick("{nouns}|{judgment}", @picks[1])
}

// These come to the move, plus the `slip`.
fn Move.causes(self, slip: Int = 0) -> Text {
  (price, mix) = (millions(@first + slip), millions(@second))
  pick(
    """
      was due to {price} from price and {mix} from mix.|reflects {price} of price and {mix} of mix.|
      was driven by:\n- Price: {price}\n- Mix: {mix}
      """,
    @picks[2],
  )
}

test "a move adds up just when the word in the sentence that explains it is true" (move: Move) {
  causes = each(move.causes(), "was primarily due to lower volumes.")
  opening = pick("The|This|That", move.picks[3])
  gap = each(" ", "\n")
  right = "{move.told()}{gap}{opening} {move.noun(true)} {causes}"
  wrong = "{move.told()}{gap}{opening} {move.noun(false)} {causes}"
  expect (right, draft_outcomes(right)) == (right, [:agrees])
  expect (wrong, draft_outcomes(wrong)) == (wrong, [:flagged(:direction)])

  // The fix leaves the first sentence and the causes as they were.
  fixed = mended(wrong) else panic("{wrong} has a fix")
  expect fixed.starts_with(move.told())
    and fixed.ends_with(causes)
    and draft_outcomes(fixed) == [:agrees]
}

test "the word has the verdict that it would have in the statement's own sentence" (
  start: Tenths,
  end: Tenths,
  picks: [u8; 3],
) {
  subject = pick("Sales|Costs|Net loss|Headcount|Net income|Costs associated with it", picks[0])
  move = each(
    "was <E>, compared with <S>",
    "rose to <E> from <S>",
    "improved to <E> from <S>",
    "was flat at <E> versus <S>",
    "was <E>, compared with a loss of <S>",
    "fell to a loss of <E> from a profit of <S>",
  )
  sign = pick("|-", picks[1])
  noun = pick("increase|decrease|improvement|deterioration", picks[2])
  (from, to) = (millions(start), millions(each(end + 0, start + 0, start + 1)))
  statement = "{subject} {move.replace("<S>", sign + from).replace("<E>", sign + to)}"
  text = "{statement}. The {noun} was due to price."
  expect (text, draft_outcomes(text))
    == (text, draft_outcomes("{statement}, a {noun} of under $500m."))
}

test "the word isn't checked if the sentence before has something else that it may be about" {
  before = each(
    "Profit fell to $10.0m from $15.0m due to costs",
    "Profit fell to $10.0m from $15.0m on wage inflation",
    "Profit fell to $10.0m from $15.0m as wages ballooned",
    "Profit fell to $10.0m from $15.0m after a tax charge",
    "Profit fell to $10.0m from $15.0m, hurt by wages",
    "Profit fell to $10.0m from $15.0m despite sales",
    "Profit fell to $10.0m from $15.0m — wages ballooned",
    "Following the pay award, profit fell to $10.0m from $15.0m",
    "Wages cut profit to $10.0m from $15.0m",
    "Wages pushed profit down to $10.0m from $15.0m",
    "Profit fell to $10.0m from $15.0m, while costs rose",
    "Profit fell to $10.0m from $15.0m in Q3 and wages ballooned",
    "Costs were high and profit fell to $10.0m from $15.0m",
    "Costs rose to $3.0m from $2.0m, and profit fell to $10.0m from $15.0m",
    "Profit fell to $10.0m from $15.0m, against costs of $3.0m",
    "Profit fell to $10.0m from $15.0m, or 8% of sales",
    "Profit fell $0.05 per share to $10.0m from $15.0m",
    "Headcount fell to 120 from 150, beside 30 contractors",
    "Revenue was $4.6m against a budget of $5.0m",
    "Revenue was $4.6m, down $0.4m versus plan",
    "Revenue missed budget, at $4.6m versus $5.0m",
    "Against the forecast, revenue was down $0.4m",
    "Revenue was $4.6m, compared with guidance of $5.0m",
    "Revenue growth slowed to 8% from 12%",
    "Revenue growth was 8%, compared with 12%",
    "Revenue slowed to 8% from 12%",
  )
  text = "{before}. The increase was due to price."
  expect (text, draft_outcomes(text)) == (text, draft_outcomes("{before}."))
}

test "it is checked if the sentence only seems to have" {
  before = each(
    "However, profit after tax fell to $10.0m from $15.0m",
    "Return on sales fell to 10.0% from 15.0%",
    "Pension plan costs fell to $10.0m from $15.0m",
    "Revenue, including fees, fell to $10.0m from $15.0m, as expected",
    "As of June 30, cash was $10.0m, compared with $15.0m as of December 31, 2025",
    "Revenue fell by 33% from the prior year to $10.0m on a reported basis",
    "Revenue was down 33% on last year",
    "Revenue fell 33% from 2025 levels",
    "Revenue guidance fell to $10.0m from $15.0m",
    "Revenue fell to $10.0m from a record $15.0m in Europe and Asia",
    "Revenue fell to $10.0m from $15.0m across 12 stores",
    "Revenue fell to about $10.0m from over $15.0m",
    "Revenue was $10.0m (2025: $15.0m)",
    "We cut costs to $10.0m from $15.0m",
    "Margin eased to 38.0% from 40.0%",
    "Notes:\n- Revenue fell to $10.0m from $15.0m",
  )
  text = "{before}. The increase was due to price."
  expect (text, draft_outcomes(text)) == (text, [:flagged(:direction)])
}

test "a right word doesn't make a move add up if its own verb wasn't read" {
  expect draft_outcomes("Sales cratered to $4.6m from $4.1m. The increase was due to price.")
    == [:word_unchecked]
  expect draft_outcomes("Sales reached $4.6m from $4.1m. The increase was due to price.")
    == [:agrees]
}

test "a sentence with only an offset has no word to check" {
  text = each(
    "Profit fell $5.0m, driven by a $6.0m increase in costs. This increase was partly offset by $1.0m from price.",
    "Profit fell to $10.0m from $15.0m. The increase was partly offset by price.",
  )
  expect draft_outcomes(text)[0] == :agrees
}

const openings = """
  The <N>|The sharp <N>|This net <N>|The overall <N>|<N>|The revenue <N>|The <N> in revenue|
  The <N>, however,|The <N>, despite FX,|The <N> in revenue, as noted above,|
  The <N> itself
  """
const cues = """
  was led by|was also due to|was primarily the result of|resulted mainly from|was mostly from|
  related to|came from|stemmed from|has been driven by|can be attributed to|primarily reflects|
  was almost entirely attributable to|was broad and was helped by|due to|consisted of
  """

test "a wrong word is flagged however the sentence opens and gives its causes" (
  picks: [u8; 3],
  is_rise: Bool,
) {
  move = if is_rise { "$4.6m, compared with $4.1m" } else { "$4.1m, compared with $4.6m" }
  causes = pick("volume|$0.3m from price and $0.2m from mix|a $0.5m swing in mix", picks[2])
  for (noun, is_true) in [("increase", is_rise), ("decline", not is_rise)] {
    text = "Total revenue was {move}. {pick(openings, picks[0]).replace("<N>", noun)} {pick(cues, picks[1])} {causes}."
    expected: Outcome = if is_true { :agrees } else { :flagged(:direction) }

    // Where no list is read, the swing is a statement of its own, with nothing to check.
    found = draft_outcomes(text)
    expect (text, found[0]) == (text, expected)
    expect found.size == 1 or (text.contains("swing") and found == [expected, :unchecked])
  }
}

test "the word may describe the subject" {
  (wrong, right) =
    each(("The higher", "The lower"), ("Higher", "Lower"), ("The improved", "The worsened"))
  text = "Gross margin fell to 38.0% from 40.0%. {wrong} margin was due to mix."
  expect draft_outcomes(text) == [:flagged(:direction)]
  expect mended(text) == some(text.replace(wrong, right))
}

test "a sentence that doesn't explain this move, or isn't the next one, has no word to check" {
  later = each(
    "The increase was welcome.",
    "We expect an increase due to price.",
    "Higher revenue is expected due to new contracts.",
    "Growth in revenue is expected to come from Asia.",
    "An increase in revenue was driven by price.",
    "Revenue growth was held back due to strikes.",
    "Revenue growth was negative due to strikes.",
    "Internationally, the increase was due to price.",
    "Costs were steady. The increase was due to price.",
    "The year-over-year increase was due to $0.9m from price.",
    "The cost increase was due to $0.9m from price.",
  )
  expect draft_outcomes("Revenue fell to $4.1m from $4.6m. {later}") == [:agrees]
  expect draft_outcomes("Revenue was $4.1m. The increase was due to price.") == []
}
