// The margins of a part of the business, or of someone else, beside the whole's figures.
import ./helpers { Tenths, cards_of, choices_for, heading_of, millions, pick }
import ./tie_out { tie_out_of }

const whole = "Revenue was $100.0m. Gross profit was $40.0m. Operating income was $19.0m."

// The headline of each card that has a verdict, with the first offer of a share that's off.
fn verdicts(said: Str) -> List<Text> {
  text = "{whole}\n\n{said}"
  cards_of(text).filter(card => card.status() != :unchecked).map(card => match card {
    :statement(_) => "Move: {card.headline()}"
    :tie(tie) if card.status() == :flagged => "{card.headline()}: {choices_for(tie, text)[0].after}"
    :tie(_) => Text(card.headline())
  })
}

test "a margin isn't held to the whole in a sentence that opens with a part's revenue" {
  expect verdicts(
    "Cloud revenue rose 20% to $30.0m from $25.0m, with a gross margin of {each(70, 40)}%."
  ) == ["Move: Adds up"]
  said = each(
    "Cloud revenue was $30.0m and gross margin was 70%.",
    "Sales in Europe were $30.0m (10% operating margin).",
    "- Services revenue of $30.0m, gross margin of 25%\n- Product revenue of $70.0m, gross margin of 46%",
  )
  expect (said, verdicts(said)) == (said, [])
}

test "nor is one whose own subject isn't the whole" {
  said = each(
    "Our Retail segment reported an operating margin of 8%.",
    "Our competitors have a gross margin of 55%.",
    "Services grew 8%, with a gross margin of 25%.",
    "The Retail segment reported operating income of $2.0m, or 8% of revenue.",
    "Services gross profit was $7.5m, or 25% of revenue.",
  )
  expect (said, verdicts(said)) == (said, [])
}

test "profits and margins after a part's revenue aren't the whole's values" {
  (said, found) = each(
    ("Cloud revenue was $30.0m, with gross profit of $21.0m and a gross margin of 70%.", ""),
    ("Cloud revenue was $30.0m and gross profit was $21.0m, a margin of 70%.", ""),
    ("Cloud revenue was $30.0m, and gross profit was $21.0m, or 70% of revenue.", ""),
    ("Cloud revenue was $30.0m, with a gross margin of 70%. Gross margin was 40%.", "Adds up"),
  )
  expect (said, verdicts(said).join("; ")) == (said, found)
}

test "a part's margin is checked against the amounts in its own sentence" {
  retail = "The Retail segment reported revenue of $25.0m and operating income of $2.0m"
  expect verdicts("{retail}, a margin of 8%.") == ["Adds up"]
  expect verdicts("{retail}, a margin of 12%.") == ["Share is off: 8%"]
  expect verdicts("Cloud profit was $3.0m on cloud sales of $6.0m, a margin of 70%.")
    == ["Share is off: 50%"]
}

test "the whole's margin is held to the whole's figures" {
  said = each(
    "Gross margin was 45%.",
    "We reported a gross margin of 45%.",
    "The company reported a gross margin of 45%.",
    "Total revenue was $100.0m, with a gross margin of 45%.",
    "Group revenue was $100.0m, with a gross margin of 45%.",
    "Revenue was $100.0m, including cloud revenue of $30.0m, and gross margin was 45%.",
    "Cost of sales was $60.0m, and gross margin was 45%.",
    "Gross profit was $40.0m, or 45% of revenue.",
  )
  expect (said, verdicts(said)) == (said, ["Share is off: 40%"])
}

test "so is a share that isn't a margin" {
  (said, offer) = each(
    ("Cloud revenue was $30.0m, or 35% of revenue.", "30%"),
    ("SG&A was $12.0m, or 15% of revenue.", "12%"),
    ("Cloud gross profit was $21.0m, or 25% of total revenue.", "21%"),
  )
  expect (said, verdicts(said)) == (said, ["Share is off: {offer}"])
}

// In these, <S> is who has the margin, and <R> is a name for their revenue.
const with_subject = """
  <S> reported a gross margin of <P>|<S> had a <P> operating margin|<S> enjoys a gross margin of <P>
  |<S> grew 8%, with a gross margin of <P>|<S> reported gross profit of $21.0m, or <P> of revenue
  |<S> reported operating income of $2.0m, a margin of <P>
  |<S>, as in the past, delivered a gross margin of <P>
  |<S> reported operating income of $2.0m and operating margin of <P>, up from 0.1%
  |<S> reported operating income of $2.0m. This represents an operating margin of <P>
  """
const with_revenue = """
  <R> rose 20%, with a gross margin of <P>|<R> rose and gross margin was <P>
  |<R> rose; in total, operating margin was <P>|<R> rose, and we had a gross margin of <P>
  |<R> rose, and gross profit was <P> of revenue|<R> rose 5%, with gross profit of $21.0m, a margin of <P>
  |<R> rose, and gross profit as a percentage of revenue was <P>
  """

data Wording { frame: u8, name: u8, opening: u8, percent: Tenths, has_subject: Bool }

fn Wording.sentence(self, subjects: Str, revenues: Str) -> Text {
  frame = pick(if @has_subject { with_subject } else { with_revenue }, @frame)
    .replace("<S>", pick(subjects, @name))
    .replace("<R>", pick(revenues, @name))
    .replace("<P>", "{@percent / 10}.{@percent % 10}%")
  "{pick("|In summary,|However,|Despite the strike,|-", @opening)} {frame}.".trim()
}

const part_subjects = """
  Retail|our Retail segment|the company's Retail unit|our competitors|the peer group|Italy|that company
  |managed services|Oil and Gas|this segment|we think Acme
  """
const part_revenues = """
  cloud revenue|our cloud net sales|sales in Europe|total revenue from services|Rest of World revenue
  |Italy revenue|software and services revenues|segment revenue|the group's sales to Acme
  """

fn whole_with(revenue: Int, gross: Int, operating: Int) -> Text {
  "Revenue was {millions(revenue)}. Gross profit was {millions(gross)}. Operating income was {millions(operating)}."
}

fn tie_verdicts(text: Str) -> List<Text> {
  cards_of(text).filter(card => card is :tie(_) and card.status() != :unchecked).map(heading_of)
}

test "whatever the whole's figures are, they give a part's margin no verdict" (
  wording: Wording,
  figures: [Tenths; 3],
) {
  said = wording.sentence(part_subjects, part_revenues)
  given = whole_with(figures[0], figures[1], figures[2])
  expect (said, tie_verdicts("{given}\n\n{said}")) == (said, [])
  expect (said, tie_verdicts("{said}\n\n{given} Operating margin was 0%."))
    == (said, tie_verdicts("{given} Operating margin was 0%."))
}

test "nor do they if they stand in its sentence" (wording: Wording, figures: [Tenths; 2]) {
  (revenue, profit) = (millions(figures[0]), millions(figures[1]))
  given = each(
    "Revenue was {revenue}",
    "We reported revenue of {revenue} and gross profit of {profit}",
    "Gross profit was {profit} on revenue of {revenue}",
  )
  said = Wording { ..wording, opening: 0, has_subject: true }.sentence(part_subjects, "")
  text = "{given}, {each("and", "while")} {said}"
  expect (text, tie_verdicts(text)) == (text, [])
}

test "the same words about the whole are checked" (wording: Wording) {
  said = wording.sentence(
    "we|the company|our group",
    "revenue|our total net sales|consolidated revenue|the company's revenue|revenue for the group",
  )
  fits = tie_out_of("{whole}\n\n{said}", :in_long_numbers).shares.map(check => check.fit)
  expect (said, fits.first() is some(:agrees | :off)) == (said, true)
}

test "a part may be named before its revenue or after it" {
  revenue = each(
    "AI-related revenue",
    "Our Advanced Materials revenue",
    "Direct-to-consumer sales",
    "Microsoft 365 revenue",
    "Revenue (Cloud)",
    "Revenue from Advanced Materials",
    "Sales outside the US",
    "Revenue generated in Asia",
  )
  said = "{revenue} was $30.0m, and {each("gross profit was $21.0m", "gross margin was 70%")}."
  expect (said, verdicts(said)) == (said, [])
}

test "these don't open with a part's revenue" {
  opening = each(
    "Q3 2026 revenue rose",
    "Consolidated full-year net sales rose",
    "Revenue for the three months ended September 30, 2026 rose",
    "Revenue for the group rose",
    "Revenue growth was 8%",
    "Sales and marketing in Europe was $12.0m",
    "Cost of cloud revenue was $9.0m",
    "The company generated revenue of $100.0m",
    "SG&A rose on higher cloud sales",
    "Cloud revenue was $30.0m. Demand was weak",
  )
  said = "{opening}, and gross margin was 45%."
  expect (said, verdicts(said)) == (said, ["Share is off: 40%"])
}

test "a part's revenue only unties the profits and margins that have the whole's names" {
  (said, found) = each(
    ("margin was 70%. Margin was 40%", ""),
    ("gross profit was $21.0m. This represents a margin of 70%", ""),
    ("gross profit was 21% of total revenue", ""),
    ("gross profit was $21.0m, or 25% of total revenue", "Share is off: 21%"),
    ("SG&A was $12.0m, or 15% of revenue", "Share is off: 12%"),
    ("SG&A was $12.0m. SG&A was $15.0m", "Two values"),
    ("cloud gross profit was $21.0m. Cloud gross profit was $25.0m", "Two values"),
    // Its period still ends the sharing of the section's.
    ("gross profit for the six months was $41.0m. Gross margin was 45%", ""),
  )
  opening = each("Cloud revenue was $30.0m", "Tax was $5.0m, while cloud revenue was $30.0m")
  expect (said, verdicts("{opening} and {said}.").join("; ")) == (said, found)
}

test "of the amounts in its sentence, a part's margin only uses those that aren't the whole's" {
  (said, found) = each(
    ("Revenue was $100.0m, and Services gross profit was $7.5m, or 25% of revenue.", ""),
    ("Retail had a gross margin of 25%, while gross profit was $40.0m on revenue of $100.0m.", ""),
    ("Cloud profit was $3.0m on group revenue of $100.0m, a margin of 50%.", ""),
    (
      "Cloud sales were 30% of revenue of $100.0m, with gross profit of $21.0m, a margin of 70%.",
      "",
    ),
    ("Retail reported operating income of $2.0m, or 8% of revenue of $25.0m.", "Adds up"),
    (
      "Retail reported revenue of $25.0m and operating income of $2.0m, or 9% of revenue.",
      "Share is off: 8%",
    ),
    (
      "Cloud sales rose and gross profit was $21.0m on revenue of $30.0m, a margin of 70%.",
      "Adds up",
    ),
    ("We reported cloud gross profit of $21.0m on revenue of $30.0m, a margin of 70%.", "Adds up"),
  )
  expect (said, verdicts(said).join("; ")) == (said, found)
}
