const text = "€4m, up 12% from 12%"

fn percent_to_9() -> Replacement { replacing(text, Span { start: 10, end: 13 }, "9%") }

expect percent_to_9().applied_to(text) == some("€4m, up 9% from 12%")

test "a replacement is refused once its words have moved" {
  expect percent_to_9().applied_to(each("", "€14m, up 12%")) is none
}

test "two replacements join in either order" {
  amount = replacing(text, Span { start: 0, end: 5 }, "€4.5m")
  expect amount.and_also(percent_to_9(), text).applied_to(text) == some("€4.5m, up 9% from 12%")
  expect percent_to_9().and_also(amount, text) == amount.and_also(percent_to_9(), text)
}

test "a joined replacement keeps the text around and between its parts" (parts: [Text; 7]) {
  [head, old_first, middle, old_second, tail, new_first, new_second] = parts
  whole = "{head}{old_first}{middle}{old_second}{tail}"
  first = Replacement { at: head.size, before: old_first, after: new_first }
  second = Replacement {
    at: "{head}{old_first}{middle}".size,
    before: old_second,
    after: new_second,
  }

  expect first.and_also(second, whole).applied_to(whole)
    == some("{head}{new_first}{middle}{new_second}{tail}")
}
