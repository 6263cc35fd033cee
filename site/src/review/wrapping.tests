// Text that's pasted from a PDF or an e-mail has line breaks in the middle of its sentences.
import ./check { Outcome }
import ./findings { findings_in }

fn outcomes(text: Str) -> List<Outcome> {
  findings_in(text, :in_long_numbers).map(finding => finding.check.outcome)
}

test "a scale word on the next line still counts" {
  expect outcomes("Sales rose to $4.6 million from $4.9\nmillion.") == [:flagged(:direction)]
  expect outcomes("Sales rose 12% to $4.6\nmillion from $4.1 million.") == [:agrees]
}
