// Lists of causes, from the draft through to the verdict.
import ./findings { Status, findings_in }
import ./fixes { fixes_for }
import ./helpers { Tenths, card_headings, millions, pick }

// A sentence with no move and no list to add up gets no card.
fn status_of(text: Str) -> Status {
  findings_in(text, :in_long_numbers).first()?.status() else :unchecked
}

test "a true list isn't flagged over a figure that isn't one of its causes" {
  text = each(
    "Sales rose $5.0m, driven by:\n- Price: $3.0m\n- Mix: $2.0m\n- Total: $5.0m",
    "Sales rose $5.0m, driven by $3.0m from price, of which $1.0m was in Asia, and $2.0m from mix.",
    "Sales were $5.0m, comprising 60% from goods and 40% from services.",
    "Interest rose $0.5m due to $10m of new debt.",
  )
  expect status_of(text) != :flagged
}

test "a list that says it's only part of the story isn't flagged" {
  text = each(
    "Sales rose $5.0m, in large part due to $3.0m from price.",
    "Sales rose $5.0m, driven by $3.0m from price with the rest from volume.",
    "Sales rose $5.0m, driven by $9.0m from price, but FX took away $4.0m.",
  )
  expect status_of(text) != :flagged
}

// T is the total, which is A plus B. X is some other amount.
fn filled(template: Str, first: Int, second: Int, other: Int, slip: Int = 0) -> Text {
  template
    .replace("<T>", millions(first + second + slip))
    .replace("<A>", millions(first))
    .replace("<B>", millions(second))
    .replace("<X>", millions(other))
}

test "nothing that's said around a true list gets it flagged" (
  first: Tenths,
  second: Tenths,
  other: Tenths,
  choice: u8,
) {
  balance = pick("debt|loans|borrowings|equipment", choice)
  adverb = pick("in large part|especially|particularly|substantially|also", choice)
  list = each(
    "due to <A> from price, including <X> in Asia, and <B> from mix",
    "due to <A> from price, of which <X> in Asia and <X> in Europe, and <B> from mix",
    "due to <A> from price, or <X> a month, and <B> from mix",
    "due to:\n- Price: <A>\n  - Asia: <X>\n- Mix: <B>",
    "due to <A> from price, but mix brought in <B>",
    "due to <A> from price with the remainder from mix",
    "due to <A> from price, in part",
    "due to <X> of new {balance}",
    "{adverb} due to <A> from price",
  )
  text = filled("Sales rose <T>, {list}.", first, second, other)
  expect (text, status_of(text)) == (text, Status.unchecked)
}

test "a list with a total of its own is still held to the move" (first: Tenths, second: Tenths) {
  list = each(
    "due to <A> from Spain and <B> from the rest of Europe, for a total of <T>",
    "due to two items: price added a total of <A> and mix added <B>",
    "due to:\n- Price: <A>\n- Mix: <B>\n- Total: <T>",
    "due to:\n- Price: <A>\n- Total rewards: <B>\n- Total increase: <T>",
  )
  expect status_of(filled("Sales rose <T>, {list}.", first, second, 0)) == :agrees
  expect status_of(filled("Sales rose <T>, {list}.", first, second, 0, slip: 2)) == :flagged
}

type Share = Int where 1 <= it <= 99

test "shares of a whole aren't added up as amounts or as growth" (share: Share, other: Share) {
  shares = "{share}% from goods and {100 - share}% from services"
  move = each("rose 10% to $5.5m:", "rose 10%, driven by", "rose to $5.5m from $5.0m, due to")
  expect status_of("Sales {move} {shares}.") != :flagged
  expect findings_in(
    "Sales were $5.0m, comprising {share}% from goods and {other}% from fees.",
    :exact,
  ).all(finding => finding.status() == :unchecked)
}

test "a cause that goes against the move is taken off, however that's shown" {
  text = each(
    "Sales fell $5.0m, driven by:\n- Price: -$7.0m\n- Mix: $2.0m",
    "Sales fell $5.0m, driven by $7.0m from price, offset by $(2.0)m from mix.",
    "Sales rose $5.0m, driven by $9.0m from price, partly offset by:\n- Mix: $3.0m\n- FX: $1.0m",
  )
  expect status_of(text) == :agrees
}

// U is the cause that goes with the move, and D and E go against it. In a list with signs, S shows
// which way the thing went and R and Q the other way.
test "a bridge adds up just when it's true, however its offsets are shown" (
  net: Tenths,
  first: Tenths,
  second: Tenths,
  is_rise: Bool,
) {
  list = each(
    ":\n- Price: <S>\n- Mix: <R>\n- FX: <Q>",
    ":\n- Price: <U>\n- Mix: -<D>\n- FX: -<E>",
    " <U> from price, offset by -<D> from mix and -<E> from FX",
    " <U> from price, offset by: <D> from mix; <E> from FX",
    " <U> from price, partly offset by:\n- Mix: <D>\n- FX: <E>",
    ":\n- Price: <U>\nThis was partly offset by:\n- Mix: <D>\n- FX: <E>",
    " <U> from price.\n\nThis was partly offset by <D> from mix and <E> from FX",
    " <U> from price, offset by <D> from mix and offset by a total of <E>",
    " <U> from price, a <D> hit from mix and a <E> impact from FX",
  )
  (along, against) = if is_rise { ("", "-") } else { ("-", "") }
  causes = list
    .replace("<S>", "{along}<U>")
    .replace("<R>", "{against}<D>")
    .replace("<Q>", "{against}<E>")
    .replace("<U>", millions(net + first + second))
    .replace("<D>", millions(first))
    .replace("<E>", millions(second))
  verb = if is_rise { "rose" } else { "fell" }

  // Four figures may be out by two tenths between them, and no choice of signs comes to this.
  too_much = net + 2 * (first + second) + 3
  for (change, status) in [(net + 0, Status.agrees), (too_much, Status.flagged)] {
    text = "Sales {verb} {millions(change)}, driven by{causes}."
    expect (text, status_of(text)) == (text, status)
  }
}

test "a paragraph about something else doesn't offset the list before it" {
  list = "Sales rose $5.0m, driven by $5.0m from price."
  expect status_of("{list}\n\nThe increase in costs was offset by $2.0m from FX.") == :agrees
}

test "an offset in brackets ends with them, and what a cause is net of is left out" {
  offset = "driven by $4.0m from pricing (offset by $1.0m of rebates) and $2.0m from volume."
  net = offset.replace("offset by", "net of")
  expect status_of("Revenue rose $5.0m, {offset}") == :agrees
  expect status_of("Revenue rose $1.0m, {offset}") == :flagged
  expect fixes_for("Revenue rose $1.0m, {offset}", 0, :exact)
    .any(fix => fix.proposal.suspect == :figure(:change) and fix.proposal.offered == "$5.0m")
  expect status_of("Revenue rose $6.0m, {net}") == :agrees
  expect status_of("Revenue rose $1.0m, {net}") == :flagged
  unbracketed = "driven by $6.0m from pricing, offset by $1.0m of rebates and $2.0m of returns."
  expect status_of("Revenue rose $3.0m, {unbracketed}") == :agrees
}

test "outside brackets, an amount after net of is taken off" {
  causes = "driven by $1.2m from price, net of $0.3m of returns."
  expect card_headings("Revenue rose $0.9m, {causes}") == ["Revenue: Adds up"]
  expect card_headings("Revenue rose $1.5m, {causes}") == ["Revenue: Causes miss the total"]
}

// Each has an amount N, and the number of times that X is then to be taken off.
const bracketed = [
  ("<N> from price", 0),
  ("<N> from price (Europe)", 0),
  ("<N> from price (offset by <X> of rebates)", 1),
  ("<N> from price [partly offset by <X> of rebates]", 1),
  ("<N> from price (offset by <X> of rebates (Asia) and <X> of returns)", 2),
  ("<N> from price (offset by: <X> of rebates; <X> of returns)", 2),
  ("<N> (offset by <X> of rebates) from price", 1),
  ("<N> from price (net of <X> of rebates)", 0),
  ("<N> from price (net of <X> of rebates and <X> of returns)", 0),
  ("<N> from price (net of <X> of rebates, offset by <X> of returns)", 1),
  ("price (net of rebates) of <N>", 0),
]

test "a list adds up just when it's true, whatever its causes have in brackets" (
  causes: [(u8, Tenths, Tenths); 3],
  is_rise: Bool,
) {
  // The first cause outweighs the others, even where they're offsets.
  (link, sign) = each((",", 1), (", offset by", -1))
  var items = List<Text>(), total = 0
  for index, (choice, size, other) in causes {
    (form, times) = bracketed[choice % bracketed.size]
    net = size + if index == 0 { 2000 } else { 0 }
    items.push(form.replace("<N>", millions(net + times * other)).replace("<X>", millions(other)))
    total += if index == 0 { net } else { sign * net }
  }

  verb = if is_rise { "rose" } else { "fell" }

  // Ten figures may be out by five tenths between them.
  for (slip, status) in [(0, Status.agrees), (6, Status.flagged)] {
    text =
      "Sales {verb} {millions(total + slip)}, driven by {items[0]}{link} {items[1]} and {items[2]}."
    expect (text, status_of(text)) == (text, status)
  }
}
