// A sentence such as "The increase was due to…", from the draft through to the verdict.
import ./check { Outcome }
import ./findings { findings_in }
import ./fixes { fixes_for }

fn outcomes(draft: Str) -> List<Outcome> {
  findings_in(draft, :in_long_numbers).map(finding => finding.check.outcome)
}

// The draft as it is once the first fix is chosen. Its first passage has to begin it.
fn mended(draft: Str) -> Text? {
  fixes = fixes_for(findings_in(draft, :in_long_numbers)[0].passage, 0, :in_long_numbers)
  (try fixes.first()).proposal.replacement.applied_to(draft)
}

test "an increase isn't accepted for a fall because it's in the next sentence" {
  move = each(
    "Revenue was $4.1 million, compared with $4.6 million.",
    "Net sales decreased 11% to $4.1m from $4.6m.",
  )
  causes = each(
    "due to $0.3 million from price and $0.2 million from volume.",
    "driven by:\n- $0.3 million from price\n- $0.2 million from volume",
    "primarily due to lower volumes.",
  )
  text = "{move} The increase was {causes}"
  right = "{move} The decrease was {causes}"
  expect outcomes(text) == [:flagged(:direction)]
  expect mended(text) == some(right)
  expect outcomes(right) == [:agrees]
}

test "the word isn't held to a statement in another paragraph" {
  expect outcomes(
    "Net sales decreased 11% to $4.1m from $4.6m.\n\nThe increase was primarily due to lower volumes."
  ) == [:agrees]
}

test "with no start and no end, the word is held to the verb" {
  (verb, wrong, right) = each(
    ("fell", "increase", "decrease"),
    ("rose", "decrease", "increase"),
    ("fell", "improvement", "deterioration"),
  )
  text = "Revenue {verb} $0.5m. This {wrong} was due to lower volumes."
  expect outcomes(text) == [:flagged(:direction)]
  expect mended(text) == some(text.replace(wrong, right))
}

test "the rules for rounding and for better and worse apply to it" {
  (text, outcome) = each(
    (
      "Revenue was $4.6m, compared with $5m. The increase was due to price.",
      Outcome.doubt(:direction),
    ),
    (
      "Profit was $4.1m, compared with $4.6m. The improvement was due to price.",
      Outcome.flagged(:direction),
    ),
    (
      "Headcount was 120, compared with 150. The improvement was due to automation.",
      Outcome.word_unchecked,
    ),
  )
  expect outcomes(text) == [outcome]
}

test "a loss and a cost in brackets move by their size" {
  (move, right, wrong) = each(
    ("Net loss was $(3.0)m, compared with $(5.0)m.", "decrease", "increase"),
    ("Interest expense was $(5.0)m, compared with $(3.0)m.", "increase", "decrease"),
  )
  causes = each("$1.5m from price and $0.5m from volume", "$1.5m from rates and $0.5m from fees")
  expect outcomes("{move} The {right} was due to {causes}.") == [:agrees]
  expect outcomes("{move} The {wrong} was due to {causes}.") == [:flagged(:direction)]
}
