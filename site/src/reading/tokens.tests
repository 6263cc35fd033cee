import ../arithmetic/rounded { one }

fn figures_in(text: Str) -> List<Text> {
  tokens_of(text).filter(token => token.is_figure()).map(token => token.span.text_in(text))
}

fn stops_in(text: Str) -> Int { tokens_of(text).count(token => token.meaning is :stop) }

test "dates, periods and ranges aren't figures" {
  expect figures_in("In Q3 2026, the 3 months to September 30, sales were 1,950.") == ["1,950"]
  expect figures_in("By 9/30 we guided to 10-12% on a 12-month view, or $4–5m.") == []
}

test "a sentence doesn't end at a decimal point, an abbreviation or a wrapped line" {
  expect stops_in("U.S. sales were $4.6m vs. $4.1m.") == 1
  expect stops_in("Sales rose to\n$4.6m from\nthe $4.1m of last year") == 0
  expect stops_in("Sales were $40k. Costs were $30k.") == 2
  expect stops_in("Sales\nCosts\n\nmargin") == 2
}

test "a bullet isn't a minus, and an item's number isn't a figure" {
  expect figures_in("- $2m from price\n2. $3m from volume\n-$1m from mix") == ["$2m", "$3m", "-$1m"]
}

test "a hedge belongs to its figure" {
  expect tokens_of("rose more than 10%")[1].meaning is :figure(Figure { hedge: :at_least, .. })
  expect tokens_of("up 10% over $4m")[2].meaning is :versus
}

test "brackets are a minus only where they can't be a parenthetical" {
  expect figures_in("fell to ($0.05), driven by tax ($0.02)") == ["($0.05)", "$0.02"]
}

test "any text can be cut into tokens, which come in order" (text: Text) {
  tokens = tokens_of(text)
  for i in 1..tokens.size { expect tokens[i - 1].span.end <= tokens[i].span.start }
  expect tokens.all(token => token.span.text_in(text) != "")
}

type Group = Int where 1 <= it <= 999
type Digit = Int where 1 <= it <= 9

test "however a number is written, it's read at its true value or not at all" (
  first: Group,
  second: Group,
  digit: Digit,
) {
  (group, word) =
    (second.zero_pad(3), "one two three four five six seven eight nine".words().list()[digit - 1])
  (written, tenths) = each(
    ("€{first} {group}", 10 * (1000 * first + second)),
    ("{first}\u{202f}{group}\u{202f}000 euros", 10_000 * (1000 * first + second)),
    ("CHF {first}'{group}.{digit}", 10 * (1000 * first + second) + digit),
    ("${first} hundred", 1000 * first),
    ("${first} thousands", 10_000 * first),
    ("₹{first} lakh", 1_000_000 * first),
    ("${first} mil", 10_000_000 * first),
    ("₹{first} crore", 100_000_000 * first),
    ("${first} bil", 10_000_000_000 * first),
    ("£{first} thousand million", 10_000_000_000 * first),
    ("${first} trillions", 10_000_000_000_000 * first),
    ("{first}½%", 10 * first + 5),
    ("{first} 1/2 points", 10 * first + 5),
    ("twenty-{word} percent", 200 + 10 * digit),
    ("ninety {word} percent", 900 + 10 * digit),
    ("one hundred and {word} percent", 1000 + 10 * digit),
    ("one point {word} percent", 10 + digit),
  )
  for token in tokens_of("Sales rose to {written} in all") {
    if token.meaning is :figure(figure) {
      expect (written, figure.value) == (written, tenths * one / 10)
    }
  }
}

test "a percent sign that's followed by points means points" {
  written = each("2% point", "2% pts", "2%pt", "2%-points", "2 percent points")
  expect tokens_of(written) is [token] and token.meaning is :figure(Figure { unit: :points, .. })
}

test "whole figures that stand side by side are both read" {
  expect figures_in("to $4.6m 120 days on, or $4.60 120 days on")
    == ["$4.6m", "120", "$4.60", "120"]
}
