// The figures that a card quotes, where it compares two of them.
import ./explanation { explanation }
import ./helpers { Tenths, cards_of, millions, pick }
import ./tie_out { tie_out_of }
import ./tie_working { tie_explanation }

// That of the first card that's flagged or in doubt.
fn warning(text: Str) -> Text {
  card = cards_of(text).first_where(it => it.status() is :flagged | :doubt) else return ""
  match card {
    :statement(finding) => explanation(finding.check, finding.passage)
    :tie(tie) => tie_explanation(tie, tie_out_of(text, :in_long_numbers), text)
  }
}

fn expect_opening(text: Str, opening: Str) {
  expect (text, warning(text).first_bytes(opening.size)) == (text, opening)
}

test "a figure that only its words made negative is quoted with a minus" {
  (text, opening) = each(
    ("Net income rose to a $2.0m net loss from a $1.0m profit.", "$1.0m to −$2.0m is a fall"),
    ("Free cash flow rose to negative $2.0m from $1.0m.", "$1.0m to −$2.0m is a fall"),
    ("Net income fell to $1.0m from a loss of $2.0m.", "−$2.0m to $1.0m is a rise"),
    (
      "Net income rose to a loss of $5m from a loss of $4.6m.",
      "As written, −$4.6m to −$5m is a fall",
    ),
    ("Net income was $5.0m. Net income was a loss of $5.0m.", "$5.0m and −$5.0m can’t be equal"),
    ("Net loss improved to $2.0m from a profit of $1.0m.", "$1.0m to −$2.0m is a fall"),
    ("Net income rose to a loss of +$2.0m from +$1.0m.", "+$1.0m to −$2.0m is a fall"),
    ("Margin rose to negative five percent from 2%.", "2% to minus five percent is a fall"),
  )
  expect_opening(text, opening)
}

test "one with its own sign, or that goes by its size, is quoted as it's written" {
  (text, opening) = each(
    ("Net income rose to $(2.0)m from $1.0m.", "$1.0m to $(2.0)m is a fall"),
    ("Net loss narrowed to $5.0m from $3.0m.", "$3.0m to $5.0m is a rise"),
    ("Interest expense decreased to $(5.0)m from $(3.0)m.", "$(3.0)m to $(5.0)m is a rise"),
    ("Net loss was $5.0m. Net loss was $4.0m.", "$5.0m and $4.0m can’t be equal"),
    ("Net income rose to a loss of $0.0m from $1.0m.", "$1.0m to $0.0m is a fall"),
    (
      "Revenue was $10.0m. Net income was a loss of $2.0m. Net margin was 50%.",
      "$2.0m over $10.0m is 20%",
    ),
  )
  expect_opening(text, opening)
}

test "a card says how it takes a hedge on a negative figure" {
  note = "“More than” and “less than” go by a negative figure’s size."
  text = "Net income was a loss of more than $5.0m. Net income was a loss of $4.0m."
  expect_opening(
    text,
    "more than −$5.0m and −$4.0m can’t be equal, however they were rounded. {note}",
  )
  expect not warning(text.replace("a loss of ", "")).contains(note)
}

data Level { size: Tenths, is_negative: Bool, form: u8 }

const negatives = """
  a loss of <>|a <> net loss|an operating loss of <>|negative <>|a deficit of <>|an outflow of <>|
  -<>|−<>|–<>|‑<>|(<>)|a loss of -<>
  """

fn Level.written(self) -> Text {
  forms = if @is_negative { negatives } else { "<>|+<>|a profit of <>|a <> profit" }
  pick(forms, @form).replace("<>", millions(@size))
}

// What an analyst would take a quoted figure for, in tenths. It has to have just one sign.
fn tenths_in(quoted: Str) -> Int {
  (sign, amount) = quoted.cut('$')
  digits = (amount else "").replace(".", "").replace("m", "").replace(")", "")
  size = digits.to_int() else panic("{quoted} is no amount")
  match sign {
    "" | "+" => size
    "-" | "−" | "–" | "‑" | "(" => -size
    else => panic("{quoted} has no one sign")
  }
}

fn move(from: Int, to: Int) -> Str {
  if to > from { "rise," } else if to < from { "fall," } else { "change," }
}

test "a start and an end go the way that their card says" (start: Level, end: Level) {
  (subject, has_size) =
    each(("Net income", false), ("Cash flow", false), ("Net loss", true), ("Tax expense", true))
  verb = each("rose", "fell", "improved")
  text = "{subject} {verb} to {end.written()} from {start.written()}."
  [from, "to", to, "is", _, said, ..] =
    warning(text).replace("As written, ", "").words().list()[..] else return
  (first, second) = (tenths_in(from), tenths_in(to))
  expect (text, first.abs(), second.abs()) == (text, start.size, end.size)
  is_by_size = has_size and not text.contains("profit") and move(start.size, end.size) == said
  if not is_by_size { expect (text, move(first, second)) == (text, said) }
}

test "two values that can't be equal are quoted as what they are" (one: Level, other: Level) {
  text = "Net income was {one.written()}. Net income was {other.written()}."
  [first, "and", second, ..] = warning(text).words().list()[..] else return
  expect (text, [tenths_in(first), tenths_in(second)])
    == (text, [one, other].map(it => if it.is_negative { -it.size } else { Int(it.size) }))
}
