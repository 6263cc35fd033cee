// Initials such as "U.K.", and "plc.".
import ./abbreviations { cards }
import ./fixes { fixes_for }

test "a region's results have their own cards" {
  expect cards(
    "Revenue rose 12% to $46.0m from $41.0m. U.S. revenue rose 10% to $33.0m from $30.0m. U.K. revenue rose 18% to $13.0m from $11.0m."
  ) == ["Revenue: Adds up", "U.S. revenue: Adds up", "U.K. revenue: Adds up"]
}

test "a region's values are tied to each other, and not to the company's" {
  text = each(
    "Revenue was $10.0m. Gross profit was $4.0m. U.K. gross margin was 55%.",
    "EBITDA was $4.0m. U.K. EBITDA was $1.0m.",
    "EBITDA was $4.0m.\n- U.K. EBITDA was $1.0m.\n- “N.V. EBITDA” was $2.0m.",
    "Revenue was $10.0m.\n\nU.K.\n\nRevenue was $3.0m.",
    "Revenue was $10.0m.\n\nResults in the U.K.\n\nRevenue was $3.0m.",
    "Revenue was $10.0m.\n\nAcme plc.\nRevenue was $3.0m.",
  )
  expect cards(text).all(card => card.ends_with("Not checked"))
  expect cards("Revenue was $10.0m. U.K. revenue was $3.0m. U.K. revenue was $3.5m.")
    == ["U.K. revenue: Two values"]
}

test "a move is read past initials" {
  (text, headline) = each(
    ("Revenue rose $0.5m, or 14%, to $4.1m in the U.K. from $4.6m.", "Wrong direction"),
    ("Revenue in the U.K. improved to $4.1m from $4.6m.", "Wrong direction"),
    ("Interest expense in the U.K. increased to $(5.0)m from $(3.0)m.", "Adds up"),
    ("Revenue rose 12% in the U.A.E. Retail segment to $4.6m from $4.1m.", "Adds up"),
    (
      "Revenue rose $0.9m, driven by $0.3m in Asia, $0.2m in the U.K., and $0.4m in Canada.",
      "Adds up",
    ),
  )
  expect cards(text) is [card] and card.ends_with(headline)
}

test "a list is added up past initials" {
  name = each("the U.K.", "Acme S.A.", "Acme N.V.", "Acme L.P.", "Acme plc.")
  right = "Revenue rose $0.9m, driven by $0.3m from {name} and $0.6m from Asia."
  wrong = right.replace("$0.9m", "$1.5m")
  expect cards(right) == ["Revenue: Adds up"]
  expect cards(wrong) == ["Revenue: Causes miss the total"]
  expect fixes_for(wrong, 0, :in_long_numbers)
    .any(fix => fix.proposal.replacement.applied_to(wrong) == some(right))
}

test "a list that may go on past initials and a capital isn't flagged" {
  name = each("U.K.", "Acme S.p.A.", "Acme S.r.l.", "Acme plc.", "Acme PLC.")
  expect cards("Revenue rose $0.9m, driven by $0.3m from {name} Retail and $0.6m from Asia.")
    == ["Revenue: Not checked"]
}

test "a sentence can end in initials" {
  name = each("the U.K.", "the U.A.E.", "Acme A.G.", "Acme plc.")
  expect cards("Revenue rose 12% in {name} Costs fell to $3.0m from $3.3m.")
    == ["Revenue: Not checked", "Costs: Adds up"]
}

test "so can one with no figure, or one that ends in a lone letter" {
  before = each(
    "Demand was weak in the U.K.",
    "Demand was weak in the\nU.K.",
    "Travel was $40k.",
    "We chose Plan B.",
    "We filed our 10-K.",
  )
  expect cards("{before} Revenue improved to $4.1m from $4.6m.") == ["Revenue: Wrong direction"]
}

test "a statement that ends its line in initials is no heading" {
  expect cards("Revenue was $10.0m.\n\nDemand was weak in the U.K.\n\nRevenue was $3.0m.")
    == ["Revenue: Two values"]
}
