// The period of an abbreviation, which may or may not end its sentence.
import ./helpers { card_headings, pick }

test "a sentence that ends in an abbreviation doesn't run into the next" {
  place = each("in the U.S.", "at Acme Ltd.")
  expect card_headings("Revenue rose 12% {place} Costs fell to $3.0m from $3.3m.")
    == ["Revenue: Not checked", "Costs: Adds up"]
  expect card_headings("Revenue was $4.6m {place} Costs rose 50% from $2.0m.")
    == ["Costs: Not checked"]
}

test "a name that goes on after its abbreviation leaves one statement" {
  text = each(
    "Revenue from the U.S. Government rose 12% to $4.6m from $4.1m.",
    "Revenue rose 12% in the U.S. Retail segment to $4.6m from $4.1m.",
    "Revenue rose $0.5m, driven by $0.3m from U.S. Retail and $0.2m from Asia.",
  )
  expect card_headings(text) is [card] and card.starts_with("Revenue") and card.ends_with("Adds up")
}

test "a sentence goes on past e.g. and i.e., even into a capital" {
  lead_in = each("e.g.", "i.e.")
  causes = "driven by $0.3m from Asia ({lead_in} Japan) and $0.6m from Europe."
  expect card_headings("Revenue rose $0.9m, {causes}") == ["Revenue: Adds up"]
  expect card_headings("Revenue rose $1.5m, {causes}") == ["Revenue: Causes miss the total"]
  expect card_headings("Revenue rose 12% in some markets, {lead_in} Japan, to $4.1m from $4.6m.")
    == ["Revenue: Wrong direction"]
}

const names =
  "the U.S.|Acme Ltd.|Acme Inc.|Acme, Inc.|Acme Corp.|Acme Co. Ltd.|U.S. Holdings Inc.|Dec."

const endings = """
  Revenue rose 12% in <>|Revenue was $4.6m at <>|Revenue rose to $4.1m from $4.6m in <>|
  Revenue rose $0.5m, or 14%, to $4.1m, mainly in <>|Revenue rose 12%, driven by demand in <>|
  Revenue rose $0.9m, driven by $0.3m from Asia and $0.2m from <>|
  Revenue rose 12% as of June 30, 2026 in <>
  """

const statements = """
  Costs fell to $3.0m from $3.3m.|Operating costs were $3.0m, up from $3.3m.|SG&A rose 50% from $2.0m.|
  Costs of $3.0m were down from $3.3m.|We cut costs to $3.0m from $3.3m.|Cost of sales fell 9%.|
  In Q3, costs fell to $3.0m from $3.3m.|However, costs rose to $3.0m from $3.3m.|
  The decrease was due to price.|This represents an increase of 22%.|U.S. costs fell 9%.|
  Acme cut costs to $3.0m from $3.3m.|Costs came in at $3.0m, down from $3.3m.|
  Cash as of June 30 fell to $3.0m from $3.3m.|Profit after tax fell to $3.0m from $3.3m.|
  Interest expense, net, fell to $3.0m from $3.3m.
  """

test "two statements read the same whether the first ends in an abbreviation or a word" (
  picks: [u8; 3],
) {
  template = "{pick(endings, picks[0])} {pick(statements, picks[1])}"
  name = pick(names, picks[2])
  text = template.replace("<>", name)
  expect (text, card_headings(text))
    == (text, card_headings(template.replace("<>", name.replace(".", "") + " Europe.")))
}

test "one statement reads the same whether or not a name in it has an abbreviation" (choice: u8) {
  name = pick(
    "Retail|Government contracts|Value Added Services|IT services|Retail stores hit by storms",
    choice,
  )
  template = each(
    "Revenue rose 12% in <> to $4.6m from $4.1m.",
    "Revenue rose 12% in <> on increased volume to $4.6m from $4.1m.",
    "Revenue rose $0.9m, driven by $0.3m from <> and $0.2m from Asia.",
    "Revenue rose 12%, while <> fell to $3.0m from $3.3m.",
    "Revenue rose 12%, and sales in <> fell to $3.0m from $3.3m.",
    "Revenue rose 12% because <> grew to $3.3m from $3.0m.",
    "Revenue rose 12%, led by <> growing to $3.3m from $3.0m.",
  )
  text = template.replace("<>", "U.S. {name}")
  expect (text, card_headings(text).map(card => card.replace("U.S.", "US")))
    == (text, card_headings(text.replace("U.S.", "US")))
}
