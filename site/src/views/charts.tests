import test_tabs { BrowserTab, css }
import ./helpers { tab_with }

with test_tabs

fn bar(tab: BrowserTab, selector: Str) -> Text {
  tab.attribute(css(selector), "style") else "no bar"
}

test "each figure's range is shown beside what the rest allow" {
  tab = tab_with("Sales fell $7m to $10m from $20m.")
  expect tab.texts(css(".gauge .name")) == ["Starting value", "Ending value", "Change"]
  expect tab.texts(css(".gauge .value:not(.muted)"))
    == ["$19.5m to $20.5m", "$9.5m to $10.5m", "$6.5m to $7.5m"]
  expect tab.texts(css(".gauge .value.muted")) == ["$16m to $18m", "$12m to $14m", "$9m to $11m"]

  // The change's axis runs from 6.5 to 11.
  expect bar(tab, ".gauge[data-mark=change] .solid") == "left: 0%; width: 22.2%;"
  expect bar(tab, ".gauge[data-mark=change] .hollow") == "left: 55.5%; width: 44.5%;"
}

test "the waterfall takes off an offset, and shows what's left" {
  tab = tab_with("Sales rose $1.0m, due to $0.6m from price, offset by $150k from mix.")
  expect tab.texts(css(".waterfall > :not(.track)"))
    == ["Price", "$0.60m", "Mix", "−$0.15m", "Unexplained", "$0.55m", "Total", "$1.00m"]
  expect [2, 5, 8, 11].map(cell => bar(tab, ".waterfall > :nth-child({cell}) i")) == [
    "left: 0%; width: 60%;",
    "left: 45%; width: 15%;",
    "left: 45%; width: 55%;",
    "left: 0%; width: 100%;",
  ]
}

test "a gap that rounding explains is called that" {
  tab = tab_with("Sales rose $5m, due to $2m from price and $2m from mix.")
  expect tab.texts(css(".rest:not(.track)")) == ["Rounding", "$1m"]
}

test "a hedged figure's range has no top" {
  tab = tab_with("Sales rose more than 5% to $46m from $41m.")
  expect tab.texts(css(".gauge[data-mark=change] .value")) == ["4.5% or more", "9.6% to 14.8%"]

  // 40.5 * 1.045 is 42.3.
  expect tab.texts(css(".gauge[data-mark=end] .value")) == ["$45.5m to $46.5m", "$42m or more"]
}

test "a wrong direction shows the end beside the start" {
  tab = tab_with("Cash rose to $1m from $4m.")
  expect bar(tab, ".gauge[data-mark=start] .solid") == "left: 75%; width: 25%;"
  expect bar(tab, ".gauge[data-mark=end] .solid") == "left: 0%; width: 25%;"
}

test "the total is the end less the start, even if the other figures are a little off that" {
  tab = tab_with("Sales rose 12% to $4.6m from $4.1m, due to $0.5m from price and $40k from mix.")
  expect tab.texts(css(".waterfall .value")) == ["$0.50m", "$0.04m", "−$0.04m", "$0.50m"]
  expect tab.texts(css(".explanation")) == ["These figures can all be true together."]
}

test "a start is shown with the scale word that it shares" {
  tab = tab_with("Revenue rose 12% from $4.1 to $4.6 million.")
  expect tab.texts(css(".headline")) == ["Adds up"]
  expect tab.texts(css(".gauge[data-mark=start] .value"))
    == ["$4.05 to $4.15 million", "$4.04 to $4.17 million"]
}
