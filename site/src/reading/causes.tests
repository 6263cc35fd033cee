import ./passages { passages_of }
import ./statements { Passage }

fn causes_of(text: Str) -> Causes {
  Passage(passages_of(text)[0].text_in(text)).statements()[0].causes else panic("{text} has causes")
}

fn listed(text: Str) -> List<Text> {
  causes_of(text).items.map(
    cause => "{cause.label.lower_ascii()} {cause.figure.span.text_in(text)} {cause.effect.name}"
  )
}

test "the usual ways to list causes are all read alike" {
  ending = each(
    ", driven by $0.4m from pricing and $0.2m from volume, partly offset by $0.1m from FX.",
    " due to pricing ($0.4m) and volume ($0.2m), offset by FX ($0.1m), while costs fell $1m.",
    ". The increase reflects $0.4m of pricing and $0.2m of volume. This was offset by $0.1m of FX.",
    ", driven by three items. Pricing added $0.4m and volume added $0.2m. FX subtracted $0.1m.",
    ", driven by three items:\n- Pricing: $0.4m\n- Volume: $0.2m\n- Offset by FX: $0.1m\nTax added $9m to costs.",
    ", driven by:\n$0.4m from pricing\n$0.2m from volume\nFX subtracted $0.1m",
  )
  text = "Sales rose $0.5m{ending}"
  expect listed(text)
    == ["pricing $0.4m with_move", "volume $0.2m with_move", "fx $0.1m against_move"]
  expect causes_of(text).is_complete
}

test "a list that doesn't claim to be everything isn't held to the total" {
  ending = each(
    ", driven mainly by $0.3m from pricing.",
    ", primarily due to $0.3m from pricing.",
    ", including $0.3m from pricing.",
    ", driven by $0.3m from pricing and higher volume.",
    ", driven by $0.3m from pricing and 20% growth in cloud.",
    ", driven by cloud revenue of $2.0m.",
    ", driven by $0.5m from pricing, and costs fell $0.2m.",
    ". Pricing added $0.3m.",
    ", driven by two items. Pricing added $0.3m. The rest was volume.",
  )
  expect not causes_of("Sales rose $0.5m{ending}").is_complete
}

test "a cause whose wording cuts both ways is left open" {
  expect listed("Profit rose $5m, due to $3m of higher sales and $2m of lower costs.")
    == ["higher sales $3m with_move", "lower costs $2m either"]
}

test "causes can be announced and never listed" {
  causes = causes_of("Sales rose $0.5m, driven by {each("three", "3")} items.")
  expect causes.items.is_empty() and causes.announced?.count == some(3)
}

test "a cause with a start and an end of its own is a statement too" {
  text = "Sales rose $1m, driven by cloud, which rose $1m to $3m from $2m."
  expect Passage(text).statements().map(statement => statement.subject) == ["Sales", "cloud"]
}

test "other sentences and bullets are passages of their own" {
  text = "Highlights:\n- Sales rose $1m\n- Costs rose $2m. Tax fell $1m, due to a $1m refund."
  expect passages_of(text).size == 4
}
