// Puts a verdict into words.
import ../arithmetic/verdict { repeats_passed }
import ../reading/statement { Role }
import ./check { Check, Outcome }
import ./working { bridge_of, comparison_of }
import ./writing { with_its_sign }

pub table headline(outcome: Outcome) -> Str {
  :flagged(:direction)                   => "Wrong direction"
  :flagged(:change | :percent | :repeat) => "Can’t all be true"
  :flagged(:causes)                      => "Causes miss the total"
  :flagged(:means_points)                => "Points, not percent"
  :flagged(:means_percent)               => "Percent, not points"
  :flagged(:count)                       => "Miscounted"
  :doubt(_)                              => "Too rounded to confirm"
  :scale_unclear                         => "Scale unclear"
  :agrees                                => "Adds up"
  :word_unchecked or :unchecked          => "Not checked"
}

pub fn explanation(check: Check, text: Str) -> Text {
  main = match check.outcome {
    :flagged(:direction) => wrong_direction(check, text)
    :flagged(:change | :percent | :repeat | :causes) if check.needs_negative_start() => "To end at {quoted(check, :end, text)}, it would have had to start below zero, which revenue and sales can’t."
    :flagged(:change) => misfit(check, :change, text)
    :flagged(:percent) => misfit(check, :percent, text)
    :flagged(:repeat) => misfit(check, :repeat(repeats_passed(check.facts)), text)
    :flagged(:causes) => missed_total(check, text)
    :flagged(:means_points) => mixed_up(check, :percent, text)
    :flagged(:means_percent) if check.statement.change is none =>
      "Points measure the gap between two percentages, and these figures are amounts."
    :flagged(:means_percent) => mixed_up(check, :change, text)
    :flagged(:count) => miscount(check, text)
    :doubt(:direction) => "As written, {wrong_direction(check, text)} That could be true before rounding, and another digit would settle it."
    :doubt(_) => "{quoted(check, :percent, text)} is just possible as a relative change, but it’s also the gap in percentage points."
    :scale_unclear => "Whether this is true depends on whether {quoted(check, :start, text)} and {quoted(check, :end, text)} share a scale word. Writing both in the same way would settle it."
    :agrees => agreement(check, text)
    :word_unchecked => "The figures agree, but the word wasn’t checked. The page can’t tell which way {unclear_way(check)}.{note_on_skipped(check, text)}"
    :unchecked => "{what_is_missing(check)}{note_on_skipped(check, text)}"
  }

  "{main}{note_on_causes(check)}"
}

fn quoted(check: Check, role: Role, text: Str) -> Text {
  check.statement.figure(role).map(figure => figure.span.text_in(text))
    else panic("the outcome is about this figure")
}

fn wrong_direction(check: Check, text: Str) -> Text {
  (some(start), some(end)) =
    (check.facts.start, check.facts.end) else return "The words say that it went both ways."
  move = if end.written > start.written {
    "a rise"
  } else if end.written < start.written {
    "a fall"
  } else {
    "no change"
  }

  words = check.statement.words.map(word => "“{word.span.text_in(text)}”").join(" and ")
  levels = [check.statement.start, check.statement.end].filter_map(level => level)
  "{levels.map(level => with_its_sign(level, text)).join(" to ")} is {move}, but the text says {words}."
}

fn misfit(check: Check, role: Role, text: Str) -> Text {
  if comparison_of(check, role, text) is some(comparison) and comparison.needs is some(needs) {
    "The other figures make it {comparison.style.signed(needs.written)}. Rounding allows {comparison.range_text(needs)}, but not {quoted(check, role, text)}."
  } else {
    "No values could make this true, however they were rounded."
  }
}

fn mixed_up(check: Check, role: Role, text: Str) -> Text {
  (points, relative) = ("percentage points", "a relative change")
  (fits, written) = if role == :percent { (points, relative) } else { (relative, points) }
  opening = "The number in “{quoted(check, role, text)}” only fits as {fits}."
  comparison = comparison_of(check, role, text) else return opening
  needs = comparison.needs else return opening
  "{opening} As {written}, the move is {comparison.style.signed(needs.written)}."
}

fn missed_total(check: Check, text: Str) -> Text {
  bridge =
    bridge_of(check, text) else return "Together, the causes don’t go the way that the text says."
  (sum, total) =
    (bridge.style.signed(bridge.sum.written), bridge.style.signed(bridge.total.written))
  "The causes come to {sum}, against a total of {total}. Rounding can’t close a gap of {bridge.style.size(bridge.gap())}."
}

fn miscount(check: Check, text: Str) -> Text {
  announced = check.statement.causes?.announced else panic("a miscount has a count")
  "The text says “{announced.span.text_in(text)}”, but lists {check.statement.listed().size}."
}

// Says so if a reader with a calculator would get something else.
fn agreement(check: Check, text: Str) -> Text {
  for role in [Role.percent, :change] {
    comparison = comparison_of(check, role, text) else continue
    if comparison.needs is some(needs) and not comparison.stated.range.has(needs.written) {
      return "The other figures suggest {comparison.style.signed(needs.written)}, but {quoted(check, role, text)} is possible before rounding."
    }
  }

  "These figures can all be true together."
}

fn unclear_way(check: Check) -> Str {
  if check.statement.words.any(word => word.has_merit()) {
    "is better here"
  } else if check.statement.has_negative_costs {
    "it points for a cost that’s written as a negative"
  } else {
    "the text says they went"
  }
}

fn what_is_missing(check: Check) -> Text {
  statement = check.statement
  missing = match (statement.start, statement.end) {
    (none, none) => "no starting or ending value"
    (none, _) => "no starting value"
    (_, none) => "no ending value"
    else => "no change or direction"
  }

  hint = if statement.is_about_rate() and statement.percent is not none {
    " If the rate moved by that many points, say so."
  } else {
    ""
  }

  "Found {missing} to check this against.{hint}"
}

fn note_on_skipped(check: Check, text: Str) -> Text {
  amount = check.statement.skipped else return ""
  " The page couldn’t tell what part “{amount.text_in(text)}” plays."
}

fn note_on_causes(check: Check) -> Str {
  causes = check.statement.causes else return ""
  if causes.items.is_empty() { return " The causes have no amounts to add up." }
  if check.facts.causes.is_empty() {
    " The causes weren’t added up, since the list may not be the whole story."
  } else {
    ""
  }
}
