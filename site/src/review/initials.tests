// Initials such as "U.K.", and "plc.".
import ./fixes { fixes_for }
import ./helpers { card_headings, pick }

test "a region's results have their own cards" {
  expect card_headings(
    "Revenue rose 12% to $46.0m from $41.0m. U.S. revenue rose 10% to $33.0m from $30.0m. U.K. revenue rose 18% to $13.0m from $11.0m."
  ) == ["Revenue: Adds up", "U.S. revenue: Adds up", "U.K. revenue: Adds up"]
}

test "a region's values are tied to each other, and not to the company's" {
  text = each(
    "Revenue was $10.0m. Gross profit was $4.0m. U.K. gross margin was 55%.",
    "EBITDA was $4.0m. U.K. EBITDA was $1.0m.",
    "EBITDA was $4.0m.\n- U.K. EBITDA was $1.0m.\n- “N.V. EBITDA” was $2.0m.",
    "Revenue was $10.0m.\n\nU.K.\n\nRevenue was $3.0m.",
    "Revenue was $10.0m.\n\nResults in the U.K.\n\nRevenue was $3.0m.",
    "Revenue was $10.0m.\n\nAcme plc.\nRevenue was $3.0m.",
  )
  expect card_headings(text).all(card => card.ends_with("Not checked"))
  expect card_headings("Revenue was $10.0m. U.K. revenue was $3.0m. U.K. revenue was $3.5m.")
    == ["U.K. revenue: Two values"]
}

test "a move is read past initials" {
  (text, headline) = each(
    ("Revenue rose $0.5m, or 14%, to $4.1m in the U.K. from $4.6m.", "Wrong direction"),
    ("Revenue in the U.K. improved to $4.1m from $4.6m.", "Wrong direction"),
    ("Interest expense in the U.K. increased to $(5.0)m from $(3.0)m.", "Adds up"),
    ("Revenue rose 12% in the U.A.E. Retail segment to $4.6m from $4.1m.", "Adds up"),
    (
      "Revenue rose $0.9m, driven by $0.3m in Asia, $0.2m in the U.K., and $0.4m in Canada.",
      "Adds up",
    ),
  )
  expect card_headings(text) is [card] and card.ends_with(headline)
}

test "a list is added up past initials" {
  name = each("the U.K.", "Acme S.A.", "Acme N.V.", "Acme L.P.", "Acme plc.")
  right = "Revenue rose $0.9m, driven by $0.3m from {name} and $0.6m from Asia."
  wrong = right.replace("$0.9m", "$1.5m")
  expect card_headings(right) == ["Revenue: Adds up"]
  expect card_headings(wrong) == ["Revenue: Causes miss the total"]
  expect fixes_for(wrong, 0, :in_long_numbers)
    .any(fix => fix.proposal.replacement.applied_to(wrong) == some(right))
}

test "a list that may go on past initials and a capital isn't flagged" {
  name = each("U.K.", "Acme S.p.A.", "Acme S.r.l.", "Acme plc.", "Acme PLC.")
  expect card_headings(
    "Revenue rose $0.9m, driven by $0.3m from {name} Retail and $0.6m from Asia."
  ) == ["Revenue: Not checked"]
}

test "a sentence can end in initials" {
  name = each("the U.K.", "the U.A.E.", "Acme A.G.", "Acme plc.")
  expect card_headings("Revenue rose 12% in {name} Costs fell to $3.0m from $3.3m.")
    == ["Revenue: Not checked", "Costs: Adds up"]
}

test "so can one with no figure, or one that ends in a lone letter" {
  before = each(
    "Demand was weak in the U.K.",
    "Demand was weak in the\nU.K.",
    "Travel was $40k.",
    "We chose Plan B.",
    "We filed our 10-K.",
  )
  expect card_headings("{before} Revenue improved to $4.1m from $4.6m.")
    == ["Revenue: Wrong direction"]
}

test "a statement that ends its line in initials is no heading" {
  gap = each("\n\n", "\n- ")
  expect card_headings("Revenue was $10.0m.\n\nDemand was weak in the U.K.{gap}Revenue was $3.0m.")
    == ["Revenue: Two values"]
}

type Letter = u8 where 'A' <= it <= 'Z'
data Initials { first: Letter, second: Letter, more: Letter?, is_small: Bool }

fn Initials.written(self) -> Text {
  letters = [some(@first), some(@second), @more].filter_map(letter => letter)
  written = letters.map(letter => "{Char(letter)}.").join("")
  if @is_small and written is not "E.G." | "I.E." { written.lower_ascii() } else { written }
}

// In each of these, a small letter or a mark follows, or else the initials open their sentence.
const settled = """
  Revenue was $10.0m. Gross profit was $4.0m. <> gross margin was 55%. <> gross margin was 60%.|
  Revenue was $10.0m. <> revenue was $3.0m. <> gross profit was $1.0m, or 50% of <> revenue.|
  Revenue was $10.0m. In the <>, revenue was $3.0m. Revenue was $3.5m.|
  Revenue was $10.0m. Revenue (<>) rose $0.5m. The increase in <> revenue was due to $0.2m from price.|
  Revenue rose $0.5m, or 14%, to $4.1m in the <> from $4.6m.|
  Revenue rose $0.5m, or 14%, to $4.1m in the <>\nfrom $4.6m.|
  Revenue rose to $4.1m (mainly in the <>) from $4.6m.|
  Revenue in the <> improved to $4.1m from $4.6m.|
  Non-<> costs increased to $(5.0)m from $(3.0)m.|
  Net loss attributable to Acme <> narrowed to $5.0m from $3.0m.|
  Revenue rose $1.5m, driven by $0.3m from Acme <> and $0.6m from Asia.|
  Revenue rose $1.5m, driven by $0.3m from Asia, $0.2m from the <>, Canada included, and $0.4m from price.|
  Revenue rose $1.5m, driven by $0.3m from <>-based firms and $0.6m from <>/Ireland.|
  Revenue rose $0.9m, driven by $0.3m from Asia and <>|
  Revenue rose $0.1m, driven by:\n- $0.6m from Asia\nOffset by:\n- $0.3m from the <>\n- FX of $0.2m|
  We cut <> costs to $3.3m from $3.0m.|
  Stores rose to 40 <> sites from 45.|
  Costs at <> $4.1m were up from <> $4.6m.|
  Sales rose 12% in the <> year on year to $4.6m from $4.5m last quarter.
  """

// The titles are left out, since they have the name in them.
fn verdicts(text: Str) -> List<Text> {
  card_headings(text).map(card => Text(card.cut_last(':').1 else ""))
}

fn expect_as_us(template: Str, name: Str) {
  text = template.replace("<>", name)
  expect (text, verdicts(text)) == (text, verdicts(template.replace("<>", "U.S.")))
}

test "where wording settles it, any initials get the verdicts that U.S. does" (
  initials: Initials,
  choice: u8,
) {
  expect_as_us(pick(settled, choice), initials.written())
}

test "so do plc., and initials whose letters could be a word, a scale or a currency" {
  name = each("U.K.", "S.A.", "N.V.", "M.B.", "D.C.", "p.a.", "U.S.A.", "Å.B.", "plc.")
  for template in settled.split('|') { expect_as_us(template.trim(), name) }
}

test "initials that open their sentence go on into a capital" (initials: Initials) {
  opening = each(" ", "\n- ", "\n1. ", " “", " Demand was weak in the U.K. ")
  expect_as_us("EBITDA was $4.0m.{opening}<> EBITDA was $1.0m.", initials.written().upper_ascii())
}

test "before a capital, other initials end a sentence as a word's period does" (
  initials: Initials,
  picks: [u8; 2],
) {
  // These last letters go by the rule for "U.S.".
  name = initials.written()
  if "egisu".has(name.lower_ascii()[name.size - 2]) { return }
  first = pick("Demand was weak in|Revenue rose 12% in|Revenue was $4.6m in the\nwhole", picks[0])
  second = pick(
    """
      Costs ballooned 10% to $3.3m from $3.0m.|“Costs” improved to $3.3m from $3.0m.|
      Énergie costs improved to $3.3m from $3.0m.|
      Net loss attributable to owners narrowed to $5.0m from $3.0m.
      """,
    picks[1],
  )
  text = "{first} {name} {second}"
  expect (text, card_headings(text)) == (text, card_headings("{first} Europe. {second}"))
}
