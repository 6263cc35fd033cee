import ./cards { cards_in }
import ./findings { findings_in }
import ./helpers { Tenths, cards_of, choices_for, choices_given, millions, pick, pick_untrimmed }
import ./tie_out { tie_out_of }
import ./tie_working { rows_of, tie_explanation }

const zeros = Zeros.in_long_numbers

// What the first tie with a warning offers.
fn offered(text: Str) -> List<Text> {
  warned =
    cards_of(text).first_where(card => card is :tie(_) and card.status() is :flagged | :doubt)
  some(:tie(tie)) = warned else panic("there's a warning")
  choices_for(tie, text).map(choice => choice.after)
}

test "each figure is offered a value in its own style" {
  expect offered("Revenue was $1.26 billion.\n\nTotal revenues of $1,226 million were a record.")
    == ["$1,260 million", "$1.23 billion"]
  expect offered("Revenue was $1.26 billion.\n\nRevenue was under $1.2 billion.")
    == ["$1.3 billion", "$1.20 billion"]
  expect offered("Revenue was €50,000k. Net loss was €(5.0)m, or 20.0 per cent of revenue.")
    == ["10.0 per cent", "€(10.0)m", "€25,000k"]
  expect offered("Revenue was $1.26 billion. Revenue was $1.26 million.")
    == ["$1.26 billion", "$1.26 million"]
  expect offered("Net income was $5.0m. Net income was $(4.0)m.") == ["$5.0m", "−$4.0m"]
}

test "a share is offered the percentage for its own period" {
  expect offered(
    "Revenue for the quarter was $10.0m. Revenue for the six months was $19.0m. SG&A for the six months was $3.8m, or 38% of revenue."
  ) == ["20%", "$7.2m", "$10.0m"]
}

test "a value that could equal all the others isn't a suspect" {
  expect offered("Revenue was over $1m. Revenue was $4.6m. Revenue was $4.9m.")
    == ["$4.6m", "$4.9m"]
}

test "no offer changes a start that shares its scale word" {
  expect offered("Revenue rose from $800 to $900 million. Revenue was $1.4 billion.")
    == ["$0.9 billion", "$1,400 million"]
  expect offered("Revenue rose from $800 to $900 million. Revenue was $50 million.")
    == ["$900 million"]
}

// Each letter is a figure, and there's no other digit.
const template = """
  Café revenue rose to <A> from <B>.

  Gross profit was <C>, or <P> of café revenue. Gross profit of <D> was a record.

  Tax was <E> (<Q> of gross profit). In summary, café revenue was <F>.
  """

fn filled(tenths: [Int]) -> Text {
  var text = Text(template)
  for index, letter in ["A", "B", "C", "D", "E", "F"] {
    text = text.replace("<{letter}>", millions(tenths[index]))
  }

  text.replace("<P>", "{tenths[6]}%").replace("<Q>", "{tenths[7]}%")
}

// Whether each statement, group of values and share adds up, or none if it wasn't checked.
fn verdicts(text: Str) -> List<Bool?> {
  tie_out = tie_out_of(text, zeros)
  findings_in(text, zeros).map(finding => some(finding.status() == :agrees))
    + tie_out.groups.values().map(group => some(not group.is_clash))
    + tie_out.shares.map(check => if check.fit is :agrees | :off {
      some(check.fit == :agrees)
    } else {
      none
    })
}

// The model makes each choice, and reads the whole draft again.
test "a choice changes only its figure, mends its card, and says just what it would break" (
  slips: [(u8, Tenths); 2],
) {
  set_time_limit(120s)
  var tenths: List<Int> = [500, 400, 200, 200, 50, 500, 40, 25]
  for (index, value) in slips { tenths[index % 8] = value }
  text = filled(tenths)
  before = verdicts(text)
  for card in cards_of(text) {
    :tie(tie) = card else continue
    choices = choices_for(tie, text)
    expect choices.is_empty() == (card.status() == :agrees)
    for choice in choices {
      expect tie.amounts(tie_out_of(text, zeros))
        .any(amount => amount.figure.span.start == choice.at)
      (words, new_words) = (text.words().list(), choice.mended.words().list())
      expect words.size == new_words.size
      expect List.filled_by(words.size, at => words[at] != new_words[at]).count(it => it) == 1

      after = verdicts(choice.mended)
      broken =
        List.filled_by(before.size, at => before[at] == some(true) and after[at] == some(false))
      expect (choice.mended, choice.broken) == (choice.mended, broken.count(it => it))
      is_mended = cards_of(choice.mended)
        .all(other => (other.title(), other.headline()) != (card.title(), card.headline()))
      expect (choice.mended, is_mended) == (choice.mended, choice.is_enough)
    }
  }
}

const jumble = """
  Revenue|Revenue|revenue|gross profit|Gross margin|margin|tax|was|was|was|of|of|a|or|to|from|in|on|and|,|,|.|.|:|;
  |(|)|-|\n|\n\n|\n- |\n2. |rose|up|versus|as a percentage of|Europe|Q3|last year|the quarter|budget|will|due to|
  excluding|while|This represents|an increase|$4.6m|$4.6m|$2m|$(5)m|$0|€3bn|4.1|12%|40.0%|0%|over|total|. Revenue was $9m|
  , or 20% of revenue|, a margin of 9%|. Gross profit was $3m|. Gross margin was 50%
  """

test "any jumble of values and shares can be tied out and mended" (picks: List<u8>) {
  text = picks.map(choice => pick_untrimmed(jumble, choice)).join(" ")
  (findings, tie_out) = (findings_in(text, zeros), tie_out_of(text, zeros))
  for card in cards_in(findings, tie_out) {
    :tie(tie) = card else continue
    for choice in choices_given(tie, findings, tie_out, text) {
      expect choice.mended
        == "{text[..choice.at]}{choice.after}{text[choice.at + choice.before.size..]}"
      expect choice.before.bytes.any(byte => byte.is_digit())
    }
  }
}

test "the largest and smallest figures are offered values" (picks: [u8; 6]) {
  hedges = "|about|more than|less than"
  amounts = "$0.00001|-$3|$0 trillion|$1,000 trillion|-$1,000 trillion|$999,999,999,999,999.999"
  (first, second) = (
    "{pick(hedges, picks[0])} {pick(amounts, picks[1])}",
    "{pick(hedges, picks[2])} {pick(amounts, picks[3])}",
  )
  percent = "{pick(hedges, picks[4])} {pick("0%|0.00001%|100,000%|-100,000%", picks[5])}"
  text = "Revenue was {first}. {each("Tax", "Revenue")} was {second}, or {percent} of revenue."
  tie_out = tie_out_of(text, zeros)
  for card in cards_of(text) {
    :tie(tie) = card else continue
    expect tie_explanation(tie, tie_out, text) != ""
    for row in rows_of(tie, tie_out, text) {
      expect row.comparison.range_text(row.comparison.needs else row.comparison.stated) != ""
    }

    expect choices_for(tie, text).all(choice => choice.mended != text)
  }
}
