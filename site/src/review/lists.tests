// Lists of causes, from the draft through to the verdict.
import ./findings { Status, findings_in }

fn status_of(text: Str) -> Status { findings_in(text, :in_long_numbers)[0].status() }

test "a true list isn't flagged over a figure that isn't one of its causes" {
  text = each(
    "Sales rose $5.0m, driven by:\n- Price: $3.0m\n- Mix: $2.0m\n- Total: $5.0m",
    "Sales rose $5.0m, driven by $3.0m from price, of which $1.0m was in Asia, and $2.0m from mix.",
    "Sales were $5.0m, comprising 60% from goods and 40% from services.",
    "Interest rose $0.5m due to $10m of new debt.",
  )
  expect status_of(text) != :flagged
}

test "a list that says it's only part of the story isn't flagged" {
  text = each(
    "Sales rose $5.0m, in large part due to $3.0m from price.",
    "Sales rose $5.0m, driven by $3.0m from price with the rest from volume.",
    "Sales rose $5.0m, driven by $9.0m from price, but FX took away $4.0m.",
  )
  expect status_of(text) != :flagged
}
