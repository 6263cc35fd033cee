// The working behind a share or two values, in rows and in words.
import ../arithmetic/ratio { could_be_ratio, sizes_in }
import ../arithmetic/rounded { Range, Rounded, hundred_percent }
import ../reading/figure { Hedge, Zeros }
import ../values/outline { Amount, Source }
import ./cards { Tie }
import ./groups { Group, value_of }
import ./shares { ShareCheck }
import ./tie_out { TieOut }
import ./working { Comparison }
import ./writing { Style, capitalized, style_of, with_its_sign }

// Rows on one `side` are of one thing, and are drawn on one axis.
pub type Side = value | share | part | base

// One of a tie's figures. A share's rows go by size, and have what the other two sides need.
pub data Row { side: Side, amount: Amount, comparison: Comparison }

pub fn rows_of(tie: Tie, tie_out: TieOut, text: Str) -> List<Row> {
  zeros = tie_out.zeros
  match tie {
    :two_values(_, group) => group.amounts.map(amount => row_of(:value, amount, none, text, zeros))
    :share(check) => {
      needs = sum_for(check, tie_out)
      [row_of(:share, check.share.percent, needs?.percent(), text, zeros)]
        + (tie_out.group(check.share.part)?.amounts else []).map(
          amount => row_of(:part, amount, needs?.part_needed(), text, zeros)
        )
        + (tie_out.group(check.share.base)?.amounts else []).map(
          amount => row_of(:base, amount, needs?.base_needed(), text, zeros)
        )
    }
  }
}

fn row_of(side: Side, amount: Amount, needs: Rounded?, text: Str, zeros: Zeros) -> Row {
  figure = amount.figure
  Row {
    side,
    amount,
    comparison: Comparison {
      role: if side == :share { :percent } else { :end },
      figure,
      style: style_shown(amount, text),
      stated: if side == :value { value_of(figure, zeros) } else { figure.size(zeros) },
      needs,
    },
  }
}

// A start that shares its end's scale word is shown with one.
fn style_shown(amount: Amount, text: Str) -> Style {
  style = style_of(amount.figure, text)
  is_shared = style.suffix.trim() is "" | ")" and style.scale != :unit
  if is_shared { Style { ..style, suffix: " {style.scale.name}" } } else { style }
}

// The amount that speaks for one side of a share, and the size that the side could be.
pub data Term { amount: Amount, size: Rounded }

pub data Sum { part: Term, base: Term, stated: Rounded }

// Of values that clash, it takes two that fit, or else those that are nearest in the draft.
pub fn sum_for(check: ShareCheck, tie_out: TieOut) -> Sum? {
  if check.fit is not :agrees | :off { return none }
  percent = check.share.percent
  stated = percent.figure.size(tie_out.zeros)
  (parts, bases) = (
    terms_of(try tie_out.group(check.share.part), percent),
    terms_of(try tie_out.group(check.share.base), percent),
  )
  if check.fit == :off { return Sum { part: parts[0], base: bases[0], stated } }
  for part in parts {
    base = bases.first_where(term => could_be_ratio(part.size.range, term.size.range, stated.range))
      else continue
    return Sum { part, base, stated }
  }

  panic("a share that agrees has amounts that fit")
}

fn terms_of(group: Group, near: Amount) -> List<Term> {
  if not group.is_clash {
    return [term_of(finest(group.amounts, group.zeros), group.options[0])]
  }

  nearest_first(group.amounts, near)
    .map(amount => term_of(amount, value_of(amount.figure, group.zeros).range))
}

pub fn nearest_first(amounts: [Amount], near: Amount) -> List<Amount> {
  amounts.sorted_by(amount => (amount.figure.span.start - near.figure.span.start).abs())
}

fn finest(amounts: [Amount], zeros: Zeros) -> Amount {
  amounts.min_by(amount => {
    range = amount.figure.size(zeros).range
    range.high - range.low
  }) else panic("there's an amount")
}

fn term_of(amount: Amount, option: Range) -> Term {
  range = sizes_in(option)
  Term {
    amount,
    size: Rounded { written: amount.figure.value.clamp(range.low, range.high), range },
  }
}

pub fn Sum.percent(self) -> Rounded { quotient(@part.size, @base.size) }

pub fn Sum.part_needed(self) -> Rounded {
  (share, base) = (sizes_in(@stated.range), @base.size.range)
  Rounded {
    written: @stated.written * @base.size.written / hundred_percent,
    range: Range {
      low: share.low * base.low / hundred_percent,
      high: share.high * base.high / hundred_percent,
    },
  }
}

// Any base that's large enough gives a share that may be zero.
pub fn Sum.base_needed(self) -> Rounded? {
  if @stated.range.low <= 0 { none } else { quotient(@part.size, @stated) }
}

fn quotient(top: Rounded, bottom: Rounded) -> Rounded {
  Rounded {
    written: hundred_percent * top.written / bottom.written,
    range: Range {
      low: hundred_percent * top.range.low / bottom.range.high,
      high: hundred_percent * top.range.high / bottom.range.low,
    },
  }
}

pub fn tie_explanation(tie: Tie, tie_out: TieOut, text: Str) -> Text {
  match tie {
    :two_values(_, group) => clash_explanation(group, text)
    :share(check) => share_explanation(check, tie_out, text)
  }
}

// It quotes the two that are furthest apart.
fn clash_explanation(group: Group, text: Str) -> Text {
  (some(high), some(low)) = (
    group.options.find_max_by(range => range.low),
    group.options.find_min_by(range => range.high),
  ) else panic("a group has options")
  figures = [min(low, high), max(low, high)].map(index => group.amounts[index].figure)
  both = figures.map(figure => "{words_for(figure.hedge)}{with_its_sign(figure, text)}")
  note = if figures.any(figure => figure.sign == :minus and figure.hedge is :at_least | :at_most) {
    " “More than” and “less than” go by a negative figure’s size."
  } else {
    ""
  }

  "{both.join(" and ")} can’t be equal, however they were rounded.{note} If they’re different things, give each its own name or period."
}

fn share_explanation(check: ShareCheck, tie_out: TieOut, text: Str) -> Text {
  if check.fit == :base_may_be_zero {
    return "Its base could be zero, so there’s no share to work out."
  }

  sum = sum_for(check, tie_out) else return what_is_missing(check)
  percent = check.share.percent
  share = row_of(:share, percent, none, text, tie_out.zeros).comparison
  working = "{quoted(sum.part.amount, text)} over {quoted(sum.base.amount, text)} is {share.style.unsigned().size(sum.percent().written)}. Rounding allows {share.range_text(sum.percent())}"
  has_clash =
    [check.share.part, check.share.base].any(source => tie_out.group(source)?.is_clash else false)
  match (check.fit, has_clash) {
    (:off, true) =>
      "{working}, but not {quoted(percent, text)}. None of the other values fits either."
    (:off, false) => "{working}, but not {quoted(percent, text)}."
    (_, true) => "{working}. The draft has other values too."
    else => "{working}."
  }
}

fn what_is_missing(check: ShareCheck) -> Text {
  if check.share.is_of_part {
    return "This may be the margin of part of the business, or of someone else. It’s only checked against a profit and a revenue in its own sentence, as in “profit of $3m on sales of $6m”."
  }

  names = [check.share.part, check.share.base].filter_map(source => if source is :missing(name) {
    some(name)
  } else {
    none
  })

  "Found no {if check.share.is_start { "starting " } else { "" }}value for {names.join(" or ")} that’s tied to this by its section, period and currency."
}

// A share goes by size, so its figures get no minus.
fn quoted(amount: Amount, text: Str) -> Text {
  "{words_for(amount.figure.hedge)}{amount.figure.span.text_in(text)}"
}

table words_for(hedge: Hedge) -> Str {
  :plain    => ""
  :about    => "about "
  :at_least => "more than "
  :at_most  => "less than "
}

pub fn Row.name(self) -> Text {
  if @side == :share { "Percentage" } else { capitalized(@amount.label) }
}

// The first few words of a sentence, to know it by.
pub fn excerpt(sentence: Str) -> Text {
  words = sentence.words().list()
  "“{words.first_items(4).join(" ")}{if words.size > 4 { "…" } else { "" }}”"
}
