fn fixes_of(text: Str) -> List<Fix> { fixes_for(text, 0, :in_long_numbers) }

fn applied(fix: Fix, text: Str) -> Text {
  fix.proposal.replacement.applied_to(text) else panic("the fix applies")
}

fn mended(text: Str) -> List<Text> { fixes_of(text).map(fix => applied(fix, text)) }

test "any of the three figures may be the wrong one" {
  // 0.5 / 4.1 is 12.2%, 4.6 / 1.2 is 3.83, and 4.1 * 1.2 is 4.92.
  expect mended("Sales rose 20% to $4.6m from $4.1m.") == [
    "Sales rose 12% to $4.6m from $4.1m.",
    "Sales rose 20% to $4.6m from $3.8m.",
    "Sales rose 20% to $4.9m from $4.1m.",
  ]
}

test "a wrong direction is mended by the word or by the figures" {
  expect mended("Debt rose to $900m from $1.2bn.")
    == ["Debt fell to $900m from $1.2bn.", "Debt rose to $1.2bn from $900m."]
  expect mended("Debt rose from $4.6 to $4.1 million.")[1] == "Debt rose from $4.1 to $4.6 million."
  expect mended("Debt was $4.0m versus $5.0m, an increase of 20%.")[0]
    == "Debt was $4.0m versus $5.0m, a decrease of 20%."
  expect mended("Cash was flat at $4.6m versus $4.1m.") == [
    "Cash was up at $4.6m versus $4.1m.",
    "Cash was flat at $4.6m versus $4.6m.",
    "Cash was flat at $4.1m versus $4.1m.",
  ]
}

test "the button for the order shows what it will write" {
  expect fixes_of("Debt rose from $4.6 to $4.1 million.")[1].proposal.offered
    == "from $4.1 to $4.6 million"
}

test "two wrong words are mended together" {
  expect mended("Debt rose to $4.0m from $5.0m, an increase of 20%.")[0]
    == "Debt fell to $4.0m from $5.0m, a decrease of 20%."
}

test "a sign that contradicts its word is mended either way" {
  expect mended("Sales rose (5)%.") == ["Sales fell (5)%.", "Sales rose 5%."]
}

test "a huge amount is never tried as a percentage, which would overflow" {
  expect mended("Debt rose $900 trillion to $300 trillion from $100 trillion.")[0]
    == "Debt rose $200 trillion to $300 trillion from $100 trillion."
}

test "percent and points are mended by the unit or by the number" {
  expect mended("Margin rose 2% to 42.0% from 40.0%.")[..2] == [
    "Margin rose 2 percentage points to 42.0% from 40.0%.",
    "Margin rose 5% to 42.0% from 40.0%.",
  ]
  expect mended("Margin rose 500 bps to 42% from 40%.")[..2]
    == ["Margin rose 5% to 42% from 40%.", "Margin rose 200 bps to 42% from 40%."]
  expect mended("Sales rose 12 points to $4.6m from $4.1m.")
    == ["Sales rose 12% to $4.6m from $4.1m."]
}

test "mending the unit doesn't round the number" {
  expect mended("Margin rose 125 bps to 40.50% from 40.00%.")[0]
    == "Margin rose 1.25% to 40.50% from 40.00%."
}

type BasisPoints = Int where 1 <= it <= 9999

test "the unit is always offered for points that are a percentage, with the same value" (
  points: BasisPoints,
) {
  ending = "to ${(1_000_000 + 100 * points).with_commas()}.00 from $1,000,000.00."
  [fix] = fixes_of("Sales rose {points} bps {ending}") else panic("there's one fix")
  expect fix.proposal.offered.strip_suffix("%")?.to_float() == some(F64(points) / 100.0)
}

test "a slip of scale is mended by the scale" {
  expect mended("Sales rose $0.5 million to $4.6 billion from $4.1 million.")
    .has("Sales rose $0.5 million to $4.6 million from $4.1 million.")
}

test "a new end keeps the scale word that the start shares" {
  fixes = mended("Sales rose 50% from $900 to $800 million.")
  expect fixes.has("Sales rose 50% from $900 to $1,350 million.")
  expect fixes.all(text => text.ends_with(" million."))
}

test "causes that fall short are mended by an item, a hedge or any figure" {
  expect mended("Sales rose $0.9m, due to two items: $0.3m from price and $0.2m from mix.") == [
    "Sales rose $0.9m, due to three items: $0.3m from price and $0.2m from mix, plus $0.4m from other items.",
    "Sales rose $0.9m, mainly due to two items: $0.3m from price and $0.2m from mix.",
    "Sales rose $0.5m, due to two items: $0.3m from price and $0.2m from mix.",
    "Sales rose $0.9m, due to two items: $0.7m from price and $0.2m from mix.",
    "Sales rose $0.9m, due to two items: $0.3m from price and $0.6m from mix.",
  ]
}

test "a list that explains under half is only said to explain part" {
  expect mended("Sales fell $9m, due to $2m from price.")[1]
    == "Sales fell $9m, partly due to $2m from price."
}

test "a new item is worded to match its list" {
  (text, item) = each(
    ("Sales fell $0.5m, due to $0.9m from price", ", partly offset by $0.4m from other items"),
    (
      "Sales rose $0.9m, due to $0.7m from price, offset by $0.2m from mix",
      "; other items contributed $0.4m",
    ),
    ("Sales rose $0.9m, due to:\n  • Price: $0.5m", "\n  • Other items: $0.4m"),
    ("Sales rose $0.1m, due to:\n1. Price: $0.5m", "\n2. Offset by other items: $0.4m"),
  )
  expect mended(text)[0] == "{text}{item}"
}

test "a miscount is mended by the count" {
  expect mended("Sales rose $5m, due to three items: $3m from price and $2m from mix.")
    == ["Sales rose $5m, due to two items: $3m from price and $2m from mix."]
}

test "with two mistakes, a fix says that it isn't enough" {
  fixes = fixes_of("Sales rose $0.9m, or 40%, to $4.6m from $4.1m.")
  expect fixes.map(fix => (fix.proposal.offered, fix.is_enough))
    == [("$0.5m", false), ("$3.7m", false), ("$5.0m", false)]
}

test "a repeated percentage that's too vast to write is offered a bound, each time" {
  text = "Sales rose 0.0% to $50.1m from $0.0m. This represents a rise of 0.0%, or $50.1m."
  once = text.replace("rose 0.0%", "rose over 100,000.0%")
  expect mended(text) == [once]
  expect mended(once) == [once.replace("of 0.0%", "of over 100,000.0%")]
  expect checks_in(mended(once)[0], :in_long_numbers).map(check => check.outcome) == [:agrees]
}

test "a repeated percentage of nothing is offered the first" {
  text = "Sales rose 99.9% to $0.0m from $0.0m. This represents a rise of 5.0%."
  expect mended(text) == [text.replace("5.0%", "99.9%")]
}

type TenthsFromZero = Int where 0 <= it <= 3000
type Verb = rose | fell | improved

fn sentences(verb: Verb, numbers: [TenthsFromZero; 6]) -> List<Text> {
  [a, b, c, d, e, f] =
    numbers.map(tenths => "{tenths / 10}.{tenths % 10}") else panic("there are six")
  [
    "Sales {verb.name} {a}% to ${b}m from ${c}bn.",
    "Sales {verb.name} ${a}m, or {b}%, to ${c}m.",
    "Sales {verb.name} ${a}m, or {b}%, to ${c}m from ${d}m, due to ${e}m from price, offset by ${f}k from mix.",
    "Sales {verb.name} {a}%, driven by {b} points of price and {c} points of volume.",
    "Margin {verb.name} {a} points to {b}% from {c}%.",
    "Income {verb.name} ${a}m to a loss of ${b}m from a profit of ${c}m.",
    "Sales {verb.name} to ${a}m from ${b}m, an increase of {c}%.",
    "Sales {verb.name} {a}% to ${b}m.",
    "Sales {verb.name} -{a}% to ${b}m from ${c}m.",
    "Sales {verb.name} ${a}m to ${b}m.",
    "Sales were flat at ${a}m versus ${b}m, up {c}%.",
    "Margin was flat at {a}%, due to {b} bps from price, offset by {c} bps from mix.",
    "Costs {verb.name} ${a}m, or {b}%, to $({c})m.",
    "Sales {verb.name} ${a}m. The ${b}m increase was due to price.",
    "Sales {verb.name} {a}% to ${b}m from ${c}m. This represents a rise of {d}%, or ${e}m.",
  ]
}

test "every warning has a fix, and any choice of fixes ends with no warning" (
  verb: Verb,
  numbers: [TenthsFromZero; 6],
  pattern: u8,
  choices: [u8; 6],
) {
  all = sentences(verb, numbers)
  var text = copy all[pattern % all.size]
  for choice in choices {
    if is_settled(checks_in(text, :in_long_numbers)[0]) { return }
    fixes = fixes_of(text)
    if fixes.is_empty() { panic("there's no fix for: {text}") }
    text = applied(fixes[choice % fixes.size], text)
  }

  panic("there's still a warning for: {text}")
}

test "every button shows words that its fix then writes" (
  verb: Verb,
  start: TenthsFromZero,
  end: TenthsFromZero,
  percent: TenthsFromZero,
) {
  (first, second) = each(("", " million"), ("m", " million"), ("k", "m"))
  (from, to) = ("${start / 10}.{start % 10}{first}", "${end / 10}.{end % 10}{second}")
  text = "Sales {verb.name} {each("", "{percent}% ")}from {from} to {to}."
  for fix in fixes_of(text) { expect applied(fix, text).contains(fix.proposal.offered) }
}

// S is the start, E the end, C the change and P the percentage. A and B are causes.
const templates = [
  "sales rose C, or P, to E from S, due to two items: A from price and B from mix",
  "sales fell P from S to E, a decrease of C, while costs rose 3% to $7m from $6m",
  "in 2026, café sales improved to E from S, up P, and 12 shops opened",
  "sales rose C, driven by three factors: A from 40 new shops, offset by B from 2 closures",
]

fn letter_of(role: Role) -> Str {
  match role {
    :start => "S"
    :end => "E"
    :change => "C"
    :percent => "P"
    :repeat(_) => "R"
    :cause(index) => if index == 0 { "A" } else { "B" }
  }
}

fn filled(template: Str, numbers: [TenthsFromZero; 6]) -> Text {
  var text = Text(template)
  for index, letter in ["S", "E", "C", "P", "A", "B"] {
    digits = "{numbers[index] / 10}.{numbers[index] % 10}"
    text = text.replace(letter, if letter == "P" { "{digits}%" } else { "€{digits}m" })
  }

  text
}

fn numbers_in(text: Str) -> List<Text> {
  text.words()
    .list()
    .filter(word => word.bytes.any(byte => byte.is_digit()))
    .map(word => word.replace(",", "").replace(";", ""))
}

test "a fix changes no number in the passage but the one that was chosen" (
  drawn: [TenthsFromZero; 6],
  has_right_move: Bool,
) {
  set_time_limit(120s)
  template = templates[each(0..4)]

  // Only a move that's right lets the check get as far as the causes.
  numbers: [TenthsFromZero; 6] = if has_right_move {
    [200, 300, 100, 500, drawn[4] / 20 + 100, drawn[5] / 20]
  } else {
    drawn
  }

  text = filled(template, numbers)
  for fix in fixes_of(text) {
    after = applied(fix, text)
    match fix.proposal.suspect {
      :figure(role) =>
        expect after == filled(template.replace(letter_of(role), fix.proposal.offered), numbers)
      :unit | :vast_percent =>
        expect after == filled(template.replace("P", fix.proposal.offered), numbers)
      :order => expect after
        == filled(template.replace("S", "_").replace("E", "S").replace("_", "E"), numbers)
      :word | :wording | :count => expect numbers_in(after) == numbers_in(text)
      :missing_cause =>
        expect numbers_in(after) == numbers_in(text) + numbers_in(fix.proposal.offered)
    }
  }
}
