import ../arithmetic/rounded { one }
import ./pieces { pieces_of }

fn try_read(text: Str) -> Figure? { figure_at(pieces_of(text), 0).map(found => found.0) }

fn read_all(text: Str) -> Figure {
  figure = try_read(text) else panic("{text} is a figure")
  expect figure.span.text_in(text) == text
  figure
}

fn step_of(text: Str, zeros: Zeros) -> i128 { read_all(text).step(zeros) / one }

test "each way to write an amount stands for the same range" {
  text = each(
    "$4.6 million",
    "$4.6m",
    "US$4.6MM",
    "USD 4.6 mn",
    "$4,600,000",
    "$0.0046bn",
    "4.6 million dollars",
    "$4.6\u{a0}million",
  )
  figure = read_all(text)
  expect (figure.unit, figure.currency) == (Unit.money, "$")
  expect figure.size(:in_long_numbers).range
    == Range { low: 4_550_000 * one, high: 4_650_000 * one }
}

test "each scale has its own size" {
  expect read_all(each("2k", "2 thousand")).value == 2000 * one
  expect read_all(each("2B", "2 billion")).value == 2_000_000_000 * one
  expect read_all(each("2tn", "2 trillion")).value == 2_000_000_000_000 * one
  expect read_all(each("50 cents", "$.50", "50p")).value == one / 2
}

test "points aren't percentages" {
  points = read_all(
    each(
      "2 points",
      "2 pts",
      "2pt",
      "2pp",
      "2ppt",
      "2 ppts",
      "2% points",
      "two percentage points",
      "200 bps",
      "200bp",
      "200-basis-point",
    )
  )
  percent = read_all(each("2%", "2 percent", "two per cent"))
  expect (points.unit, points.value) == (Unit.points, 2 * one)
  expect (percent.unit, percent.value) == (Unit.percent, 2 * one)
}

test "each number word has its value" {
  for value, word in "zero one two three four five six seven eight nine ten eleven twelve".words()
      .list() {
    expect read_all("{word} percent").value == one * value
  }
}

test "a minus or an accountant's brackets make a figure negative" {
  expect read_all(each("-$2m", "$-2m", "−€2m", "$(2) million", "($2) million", "(2)%")).sign
    == :minus
}

test "trailing zeros are rounding as far as the setting says" {
  expect Zeros.all.map(zeros => step_of("$100,000", zeros)) == [1, 10_000, 100_000]
  expect Zeros.all.map(zeros => step_of("$120 thousand", zeros)) == [1000, 1000, 10_000]
  expect Zeros.all.map(zeros => step_of("$4.0 million", zeros)) == [100_000, 100_000, 100_000]
  expect Zeros.all.map(zeros => step_of("0", zeros)) == [1, 1, 1]
}

test "what can't be read exactly isn't read" {
  text = each(
    "4,6",
    "1.2.3",
    "1.234,5",
    "3rd",
    "three items",
    "(1)",
    "$",
    "0.0000001",
    "99999999999999999999",
    "$2,000 trillion",
    "0 trillion percent",
  )
  expect try_read(text) is none
}

test "a hedge opens one end of a range, and after about every zero may be rounding" {
  (hedge, low, high) = each(
    (Hedge.plain, 195, 205),
    (Hedge.about, 150, 250),
    (Hedge.at_least, 195, 1_000_000),
    (Hedge.at_most, 0, 205),
  )
  expect Figure { ..read_all("20%"), hedge }.size(:exact).range
    == Range { low: low * one / 10, high: high * one / 10 }
}

type Decimals = Int where 0 <= it <= 3
type Digits = Int where 0 <= it <= 999

test "a figure stands for what its digits and its scale word say" (
  digits: Digits,
  decimals: Decimals,
) {
  (word, power) = each(
    ("", 0),
    (" thousand", 3),
    ("k", 3),
    (" million", 6),
    (" millions", 6),
    ("m", 6),
    ("MM", 6),
    ("mn", 6),
    (" mln", 6),
    (" billion", 9),
    (" billions", 9),
    ("B", 9),
    ("bn", 9),
    (" bln", 9),
    (" trillion", 12),
    ("T", 12),
    ("tn", 12),
    (" trn", 12),
  )
  shift = 10.pow(decimals)
  fraction = if decimals == 0 { "" } else { ".{(digits % shift).zero_pad(decimals)}" }
  place = one * 10.pow(power) / shift
  expect read_all("${digits / shift}{fraction}{word}").size(:exact).range
    == Range { low: digits * place - place / 2, high: digits * place + place / 2 }
}
