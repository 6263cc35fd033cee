// Text that's pasted from a PDF or an e-mail has line breaks in the middle of its sentences.
import ./findings { findings_in }
import ./helpers { draft_outcomes, first_fix, pick }

test "a scale word on the next line still counts" {
  expect draft_outcomes("Sales rose to $4.6 million from $4.9\nmillion.") == [:flagged(:direction)]
  expect draft_outcomes("Sales rose 12% to $4.6\nmillion from $4.1 million.") == [:agrees]
}

const sentences = [
  "Sales rose 12% to $4.6 million from $4.1 million.",
  "Sales rose to USD 900 thousand from USD 1.2 billion.",
  "Sales were US$4.6m, compared with US$4.1m a year ago, an increase of more than 5 per cent.",
  "Margin rose 200 basis points to 42.0 % from 40.0 %.",
  "Margin rose 5 percentage points to 42.0% from 40.0%.",
  "Sales rose $5.0 million, driven in part by $3.0 million from price.",
  "Sales rose $5.0m as a result of $4.0m from Europe and $2.0m from the Americas, offset by $1.0m from FX.",
  "Sales rose $5.0m, as pricing added $3.0m and volume added $2.0m.",
]

fn wrapped_at(sentence: Str, breaks: [Bool]) -> Text {
  var wrapped = ""
  for index, word in sentence.split(' ').list() {
    if index > 0 {
      wrapped.add(if breaks[index] { "\n" } else { " " })
    }

    wrapped.add(word)
  }

  wrapped
}

test "a sentence reads the same wherever its lines break" (breaks: [Bool; 20]) {
  sentence = sentences[each(0..8)]
  wrapped = wrapped_at(sentence, breaks)
  [expected] = findings_in(sentence, :exact) else panic("it's one statement")
  expect (wrapped, findings_in(wrapped, :exact).map(finding => finding.check.facts))
    == (wrapped, [expected.check.facts])
}

test "lines that are notes of their own stay apart" {
  expect draft_outcomes("Sales rose\nCosts $2m versus $3m, down 33%\nTax rose to $2m from $1m")
    == [:agrees, :agrees]
  expect draft_outcomes("a) sales rose 50% from $200 to $300\nb) costs were steady") == [:agrees]
}

test "a fix for a figure that's split over two lines keeps its words" {
  expect first_fix("Margin rose 9\npoints to 42.0% from 40.0%.")
    == some("Margin rose 2\npoints to 42.0% from 40.0%.")
}

test "a list isn't flagged because a name in it seems to end the sentence" {
  name = each("North America", "North\nAmerica", "St. Louis")
  text = "Revenue rose $5.0m, driven by $3.0m from {name} and $2.0m from Asia."
  expect draft_outcomes(text) == [if name == "North America" { :agrees } else { :unchecked }]
}

test "a list on one line is still held to its total" {
  expect draft_outcomes(
    "Revenue rose $5.0m, driven by $3.0m from North America and $1.0m from Asia."
  ) == [:flagged(:causes)]
}

const names = """
  North America|St. Louis|Mt. Vernon|N. America|our European stores|sales in Asia|Acme Pty. Holdings|
  the New York Stock Exchange|price (mostly Asia)
  """

// Each is true. X and Y are names.
const named_lists = [
  "Sales rose $5.0m, driven by $3.0m from X and $2.0m from Y.",
  "Sales rose $5.0m, due to three items: $3.0m from X, $1.0m from Y and $1.0m from mix.",
  "Sales rose $5.0m, driven by $7.0m from X, offset by $2.0m from Y, while costs were steady.",
  "Sales rose $5.0m, driven by $3.0m from X and stronger demand in Y.",
  "Sales rose $5.0m, driven by $3.0m from X, among other things.",
  "Sales were $5.0m, comprising $1.0m from mix, $3.0m from X and $1.0m from Y.",
  "Sales rose $5.0m, driven by:\n-\u{a0}$3.0m from X\n-\u{a0}$2.0m from Y",
]

test "a true list is never flagged, whatever it names and wherever its lines break" (
  picks: [u8; 2],
  breaks: [u8; 32],
) {
  list = named_lists[each(0..7)].replace("X", "<>").replace("Y", pick(names, picks[1]))
  text = wrapped_at(list.replace("<>", pick(names, picks[0])), breaks.map(at => at % 4 == 1))
  expect (text, draft_outcomes(text).any(outcome => outcome is :flagged(_))) == (text, false)
}

test "a list that has plainly ended is added up, whatever follows" {
  name = each("Asia", "mix", "FX", "Q3")
  ending = each(
    "",
    "\n",
    ". We are pleased.",
    ". In Q3, we repaid $2.0m.",
    ".\nOutlook",
    "\n\nOutlook",
    "\n- Outlook",
    "\nCosts fell $1.0m",
    "\nCosts were steady",
  )
  expect draft_outcomes("Sales rose $5.0m, driven by $3.0m from {name}{ending}")[0]
    == :flagged(:causes)
}
