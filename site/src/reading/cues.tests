import ./tokens { tokens_of }

// The part of each figure in a phrase, with a dash for one that has none.
fn parts_in(text: Str, first: Int = 0) -> Text {
  tokens = tokens_of(text)
  var parts = List<Text>()
  for at, token in tokens {
    if token.is_figure() { parts.push(part_of(tokens, at, first)?.name else "-") }
  }

  parts.join(" ")
}

fn directions_in(text: Str) -> List<Text> {
  tokens = tokens_of(text)
  var words = List<Text>()
  for at, token in tokens {
    if wording_at(tokens, at) is not none { words.push(token.text) }
  }

  words
}

test "the words before a figure give it its part" {
  expect parts_in("Sales rose 12% to a record $4.6m from last year's $4.1m") == "change end start"
  expect parts_in("We grew sales 12% to $4.6m") == "change end"
  expect parts_in("Sales of $4.6m were up by $0.5m") == "end change"
  expect parts_in("Net profit of $2m") == "end"
  expect parts_in("Sales compared with sales of $4.1m", first: 1) == "start"
  expect parts_in("Sales compared with costs of $4.1m", first: 1) == "-"
  expect parts_in("The increase in sales was $0.5m") == "change"
}

test "so can the words after it" {
  expect parts_in(each("a 12% increase", "a 12% year-over-year rise", "$0.5m higher")) == "change"
  expect parts_in("5% above the budget of $4.4m") == "change start"
}

test "only a change is restated as a change" {
  expect parts_in(each("rose $0.5m, or 12%", "rose $0.5m (12%)")) == "change change"
  expect parts_in("rose $0.5m, or $0.05 per share") == "change -"
  expect parts_in("Gross profit was $2m, or 42%") == "end -"
}

test "an adjusted percentage isn't that of the reported figures" {
  expect parts_in(each("rose 9% in constant currency", "grew 9% a year", "rose an annualized 9%"))
    == "-"
}

test "a word that only describes a thing says nothing of the move" {
  expect directions_in("Margin fell to 40% on increased costs and higher rates") == ["fell"]
  expect directions_in("Revenue growth was 8%, down from 12%") == ["down"]
}
