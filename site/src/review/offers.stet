// Offers a value for each figure of a share that's off, or of values that clash.
import ../arithmetic/rounded { Range }
import ../arithmetic/sameness { common_range }
import ../reading/figure { Figure, Zeros }
import ../reading/span { Span }
import ../values/outline { Amount }
import ./cards { Tie }
import ./effects { Effect, Revision, effect_of, figures_read, is_same_value }
import ./findings { Finding }
import ./groups { Group, value_of }
import ./replacement { Replacement, replacing }
import ./shares { ShareCheck }
import ./tie_out { TieOut }
import ./tie_working { Side, nearest_first, sum_for }
import ./writing { Style, style_of }

// A figure that may be the wrong one, and the `value` that would fit if it were. One that
// `has_peers` isn't the only one on its side.
pub data Candidate { side: Side, amount: Amount, value: i128, has_peers: Bool }

// The likeliest come first, and there are no more than `most` on each side.
pub fn candidates_for(tie: Tie, tie_out: TieOut, most: Int) -> List<Candidate> {
  match tie {
    :two_values(_, group) => clash_candidates(group, most)
    :share(check) => share_candidates(check, tie_out, most)
  }
}

fn share_candidates(check: ShareCheck, tie_out: TieOut, most: Int) -> List<Candidate> {
  if check.fit != :off { return [] }
  sum = sum_for(check, tie_out) else panic("it was checked")
  percent = check.share.percent
  var candidates: List<Candidate> = [
    Candidate { side: :share, amount: percent, value: sum.percent().written, has_peers: false },
  ]
  for (side, source, needed) in [
    (Side.part, check.share.part, some(sum.part_needed())),
    (Side.base, check.share.base, sum.base_needed()),
  ] {
    (some(tied), some(value)) = (tie_out.group(source), needed?.written) else continue
    for amount in nearest_first(tied.amounts, percent).first_items(most) {
      // A share goes by size, so each figure keeps its sign.
      signed = if amount.figure.sign == :minus { -value } else { value }
      candidates.push(Candidate { side, amount, value: signed, has_peers: tied.amounts.size > 1 })
    }
  }

  candidates
}

// A figure is offered the value that most of those that it clashes with could be.
fn clash_candidates(group: Group, most: Int) -> List<Candidate> {
  ranges = group.options
  (lows, highs) =
    (ranges.map(range => range.low).sorted(), ranges.map(range => range.high).sorted())
  support = ranges.map(
    range => lows.partition_point(low => low <= range.high)
      - highs.partition_point(high => high < range.low)
  )
  indexes = List.filled_by(ranges.size, index => Int(index))
  suspects = indexes
    .filter(index => support[index] < ranges.size)
    .sorted_by(index => (support[index], -index))
  suspects.first_items(most).map(index => {
    rival = indexes
        .filter(other => are_apart(ranges[index], ranges[other]))
        .min_by(other => (-support[other], ranges[other].high - ranges[other].low))
      else panic("it clashes with one")
    written = value_of(group.amounts[rival].figure, group.zeros).written
    room = common_range(ranges[..index] + ranges[index + 1..]) else ranges[rival]
    Candidate {
      side: :value,
      amount: group.amounts[index],
      value: written.clamp(room.low, room.high),
      has_peers: true,
    }
  })
}

fn are_apart(first: Range, second: Range) -> Bool {
  first.high < second.low or second.high < first.low
}

// The words that might be put at `span` in a passage. It stays the same as the analyst types
// elsewhere, so it needn't be tried again.
pub data Wish { passage: Text, span: Span, wordings: List<Text> }

// The passage of the figure's statement if it has one, or else its sentence.
pub fn Candidate.passage_in(self, findings: [Finding]) -> Span {
  for finding in findings {
    passage = Span { start: finding.offset, end: finding.offset + finding.passage.size }
    if passage.has(@amount.figure.span) { return passage }
  }

  @amount.sentence
}

pub fn Candidate.wish(self, passage: Span, text: Str) -> Wish {
  claim result.span == @amount.figure.span.moved(-passage.start)

  figure = @amount.figure
  Wish {
    passage: passage.text_in(text),
    span: figure.span.moved(-passage.start),
    wordings: wordings_of(@value, figure, style_of(figure, text)),
  }
}

// The scale word only changes for a value that's far off, and not if a start shares it.
fn wordings_of(value: i128, figure: Figure, style: Style) -> List<Text> {
  if (value < 0) != (figure.sign == :minus) { return [style.signed(value)] }
  is_far = value.abs() > 10 * figure.value or figure.value > 10 * value.abs()
  own = style.size_in_own_scale(value)
  if is_far { [style.size(value), own] } else { [own] }
}

pub data Offer { replacement: Replacement, effect: Effect }

pub fn offer_for(wish: Wish, zeros: Zeros) -> Offer? {
  // It replaces just the chosen figure's words, and every other figure is read as it was.
  claim if result is some(offer) {
    offer.replacement.at == wish.span.start
      and offer.replacement.before.size == wish.span.end - wish.span.start
      and changes_one_figure(offer.replacement, wish.passage)
  }

  replacement = try wish.wordings
    .map(after => replacing(wish.passage, wish.span, after))
    .first_where(it => it.after != it.before and keeps_other_figures(it, wish.passage))
  Offer { effect: effect_of(replacement, wish.passage, zeros), replacement }
}

spec fn changes_one_figure(replacement: Replacement, passage: Str) -> Bool {
  opaque

  if replacement.applied_to(passage) returns applied {
    applied is some(mended)
      and (if figures_read(passage) returns before and figures_read(mended) returns after {
        after.size == before.size and every i in 0..before.size {
          before[i].span.start == replacement.at or is_unchanged(before[i], after[i])
        }
      })
  }
}

spec fn is_unchanged(was: Figure, now: Figure) -> Bool {
  now.value == was.value
    and now.place == was.place
    and now.sign == was.sign
    and now.hedge == was.hedge
    and now.unit == was.unit
    and now.currency == was.currency
}

fn keeps_other_figures(replacement: Replacement, passage: Str) -> Bool {
  claim if result { changes_one_figure(replacement, passage) }

  mended = replacement.applied_to(passage) else panic("it was made for this passage")
  (before, after) = (figures_read(passage), figures_read(mended))
  if before.size != after.size { return false }
  for index, figure in before {
    if figure.span.start != replacement.at and not is_same_value(figure, after[index]) {
      return false
    }
  }

  true
}

// Whether a revision would leave the tie with no warning. It's none if it doesn't help at all.
pub fn is_enough(revision: Revision, tie: Tie, tie_out: TieOut) -> Bool? {
  match tie {
    :share(check) => if revision.fit(check, tie_out) == :agrees { some(true) } else { none }
    :two_values(key, was) => {
      now = try revision.groups.get(key)
      if not now.is_clash { return true }
      index = try was.amounts.find_where(
        amount => revision.changes.any(change => change.at == amount.figure.span.start)
      )
      meets_rival = was.options.any(
        range => are_apart(range, was.options[index]) and not are_apart(range, now.options[index])
      )
      if meets_rival { some(false) } else { none }
    }
  }
}
