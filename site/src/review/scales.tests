// One figure has a scale word and the other has none, which it may or may not share.
import ./better_or_worse { outcomes }

test "a guess about a scale word neither flags a true sentence nor ticks a false one" {
  expect outcomes("Sales rose from $500 to $100k.") is not [:flagged(_)]
  expect outcomes("Sales rose to $4.1 million from $4.6.") != [:agrees]
}
