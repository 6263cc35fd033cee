import ../arithmetic/rounded { one }
import ../reading/figure { figure_at }

fn figure(text: Str) -> Figure {
  (figure_at(pieces_of(text), 0) else panic("{text} is a figure")).0
}

fn like(text: Str) -> Style { style_of(figure(text), text) }

test "a value is written as the analyst would have written it" {
  expect like("$1.0 million").size(4_649_999 * one) == "$4.6 million"
  expect like("€(1.00)m").size(-4_655_000 * one) == "€(4.66)m"
  expect like("900").size(1_234_567 * one) == "1,234,567"
  expect like("20 bps").size(one * 3 / 2) == "150 bps"
  expect like("two points").size(one) == "1 point"
  expect like("1 percentage point").size(2 * one) == "2 percentage points"
  expect like("$(1.0)m").signed(-2_000_000 * one) == "−$2.0m"
}

test "a style that's too coarse gets more decimals or another scale" {
  expect like("$2 million").size(500_000 * one) == "$0.5 million"
  expect like("$4.6 billion").size(4_600_000 * one) == "$4.6 million"
  expect like("$900m").size(1_200_000_000 * one) == "$1.2bn"
}

test "a range shows its exact ends" {
  (text, range) = each(
    ("$4.6 million", "$4.55 to $4.65 million"),
    ("12%", "11.5% to 12.5%"),
    ("1,200", "1,150 to 1,250"),
    ("$0m", "−$0.5m to $0.5m"),
  )
  expect like(text).range(figure(text).size(:in_long_numbers).range) == range
}

test "what's written reads back as a range that has the value" (cents: u32, zeros: u8) {
  value = i128(cents) * 10.pow(zeros % 7) * one / 100
  written = like(each("$1", "$1.00", "$1.0m", "$1 billion", "5 cents")).size(value)
  expect figure(written).size(:exact).range.has(value)
}
