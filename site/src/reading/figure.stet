// Reads one figure, such as "$4.6 million", "(12)%" or "two percentage points".
import json { Json }
import ../arithmetic/rounded {
  Range, Rounded, Scale, last_place, max_amount, max_percent, one, value_of,
}
import ./pieces { Piece, phrase_at, text_at }
import ./span { Span }
import ./units { Suffix, Unit, currencies, number_words, scales, suffixes, word_set }

pub type Sign = unsigned | plus | minus

// What a word such as "about" or "more than" does to the figure after it.
pub type Hedge = plain | about | at_least | at_most

// Which of a whole number's trailing zeros may be rounding. `in_long_numbers` is those after the
// second digit, in a number of four digits or more, such as 4,600,000.
pub type Zeros = exact | in_long_numbers | all_rounded
pub Zeros is Json

// The value and its last place have no sign. `digits` is where the number itself is.
pub data Figure {
  span: Span,
  digits: Span,
  unit: Unit,
  currency: Text,
  scale: Scale,
  decimals: Size,
  value: i128,
  place: i128,
  sign: Sign,
  hedge: Hedge = :plain,
}
  where 0 <= value <= unit.largest
    and 0 < place <= scale.size
    and place % 10 == 0
    and value % place == 0

// The range that the figure stands for, without its sign.
pub fn Figure.size(self, zeros: Zeros) -> Rounded {
  claim never panics
  claim result.written == @value

  // It reaches half a step each way, unless a hedge opens one end.
  claim if @hedge == :at_most {
    result.range.low == 0
  } else {
    2 * (@value - result.range.low) == @step(zeros)
  }

  claim if @hedge == :at_least {
    result.range.high == @unit.largest
  } else {
    2 * (result.range.high - @value) == @step(zeros)
  }

  // Whatever the setting or the hedge, no readable size that rounds to these digits is left out.
  claim every size: i128 {
    if 0 <= size <= @unit.largest and 2 * (size - @value).abs() <= @place { result.range.has(size) }
  }

  // Rounding never turns a figure into one of the other sign.
  claim if @value > 0 { result.range.low >= 0 }

  var size = Rounded(@value, @step(zeros))
  if @hedge == :at_least { size.range.high = @unit.largest }
  if @hedge == :at_most { size.range.low = 0 }
  size
}

pub fn Figure.has_scale_word(self) -> Bool { @scale is :thousand | :million | :billion | :trillion }

// Cents have no currency of their own, so they go with any.
pub fn Figure.is_like(self, other: Figure) -> Bool {
  @unit == other.unit and (@currency == other.currency or @currency == "" or other.currency == "")
}

// In "from $4.1 to $4.6 million", the first figure is in millions too. In "from $900 to $1.2
// million" it isn't, so it mustn't come out over ten times the second.
pub fn Figure.sharing_scale(self, next: Figure) -> Figure {
  spec is_bare = @scale == :unit and next.scale is :thousand | :million | :billion | :trillion
  spec is_near = @value * next.scale.size <= min(10 * next.value, @unit.largest) * one

  claim never panics
  claim result.scale == if is_bare and is_near { next.scale } else { @scale }

  // It has the same digits in its new scale, exactly, and nothing else about it changes.
  claim result.value * @scale.size == @value * result.scale.size
  claim result.place * @scale.size == @place * result.scale.size
  claim (result.span, result.digits, result.decimals) == (@span, @digits, @decimals)
  claim (result.unit, result.currency, result.sign, result.hedge)
    == (@unit, @currency, @sign, @hedge)

  if @scale != :unit or next.scale.size <= @scale.size { return self }
  factor = next.scale.size / @scale.size
  if @value * factor > min(10 * next.value, @unit.largest) { return self }
  Figure { ..self, scale: next.scale, value: @value * factor, place: @place * factor }
}

// Whether it could be meant with no scale word. "$500" and "$9.99" could be beside "$100k", but not
// "$4.6", nor "$4.65" beside "$4.10 million".
pub fn Figure.may_stand_beside(self, scaled: Figure) -> Bool {
  @decimals == 0 or (@unit == :money and @decimals == 2 and scaled.decimals != 2)
}

// What the figure may have been rounded to.
fn Figure.step(self, zeros: Zeros) -> i128 {
  spec is_whole = @decimals == 0 and @value > 0
  spec takes_every_zero = @value % (10 * result) != 0

  claim never panics
  claim terminates

  // Only zeros are ever taken for rounding.
  claim is_tens_of(result, @place) and result >= @place and result % 10 == 0
  claim @value % result == 0 and (@value == 0 or result <= @value)

  claim if is_whole and (zeros == :all_rounded or @hedge == :about) {
    takes_every_zero
  } else if is_whole and zeros == :in_long_numbers and @value >= 1000 * @place {
    // It takes every zero after the second digit.
    10 * result <= @value and (takes_every_zero or @value < 100 * result)
  } else {
    result == @place
  }

  if @decimals > 0 or @value == 0 { return @place }
  is_long = @value >= 1000 * @place
  var step = @place
  if zeros == :all_rounded or @hedge == :about {
    while @value % (10 * step) == 0 { step *= 10 }
  } else if zeros == :in_long_numbers and is_long {
    while @value % (10 * step) == 0 and @value >= 100 * step { step *= 10 }
  }

  step
}

// Whether the step is the place times a power of ten.
spec fn is_tens_of(step: Int, place: Int) -> Bool {
  step == place or (step > 0 and step % 10 == 0 and is_tens_of(step / 10, place))
}

// Sharing a scale word gives the value that the figure would have had with a word of its own.
pub proof fn sharing_is_as_if_written(figure: Figure, next: Figure, digits: Int) {
  require figure.value * 10.power(figure.decimals) == digits * figure.scale.size

  spec shared = figure.sharing_scale(next)
  claim if value_of(digits, figure.decimals, shared.scale) returns some(value) {
    shared.value == value
  }

  prove shared.value * 10.power(figure.decimals) == digits * shared.scale.size

  prove if value_of(digits, figure.decimals, shared.scale) returns some(value) {
    value * 10.power(figure.decimals) == digits * shared.scale.size
  }
}

// Most pieces are other words, and it's much quicker to rule those out first.
const opening_words = word_set("{currencies.keys().join(" ")} {number_words.join(" ")} ( - +")

// The figure that starts at this piece, and the position of the piece after it.
pub fn figure_at(pieces: [Piece], first: Int) -> (Figure, Int)? {
  if pieces.get(first) is some(piece)
      and piece.kind != :number
      and not opening_words.has(piece.text) {
    return none
  }

  Opening { sign, currency, has_bracket, number_at } = opening_at(pieces, first)
  number = try pieces.get(number_at)
  (digits, decimals) = try digits_of(number)
  if has_bracket and text_at(pieces, number_at + 1) != ")" { return none }
  after_number = number_at + if has_bracket { 2 } else { 1 }
  (suffix, next) = suffix_at(pieces, after_number, currency)

  // "(1)" numbers an item, "($5)" may be a parenthetical, and "three items" and "3rd" aren't
  // amounts.
  if pieces[first].text == "(" and next == after_number { return none }
  if number.kind == :word and next == after_number { return none }
  if pieces.get(next) is some(after) and after.kind == :word and after.is_attached { return none }

  value = try value_of(digits, decimals, suffix.scale)
  place = try last_place(suffix.scale, decimals)

  // "0 trillion percent" is small, but its range isn't.
  if max(value, place) > suffix.unit.largest { return none }
  figure = Figure {
    span: pieces[first].span.through(pieces[next - 1].span),
    digits: number.span,
    unit: suffix.unit,
    currency: suffix.currency,
    scale: suffix.scale,
    decimals,
    value,
    place,
    sign: if has_bracket { :minus } else { sign },
  }

  (figure, next)
}

// What comes before the digits. An accountant's brackets, as in "$(0.1) million", are a minus.
data Opening {
  sign: Sign = :unsigned,
  currency: Text = "",
  has_bracket: Bool = false,
  number_at: Int,
}

fn opening_at(pieces: [Piece], first: Int) -> Opening {
  var opening = Opening { number_at: first }
  loop {
    at = opening.number_at
    if opening.currency == "" and phrase_at(pieces, at, currencies) is some((currency, length)) {
      opening.currency = currency
      opening.number_at += length
    } else if opening.sign == :unsigned and is_sign(pieces, at, first) {
      opening.sign = if pieces[at].text == "-" { :minus } else { :plus }
      opening.number_at += 1
    } else if not opening.has_bracket and text_at(pieces, at) == "(" {
      opening.has_bracket = true
      opening.number_at += 1
    } else {
      return opening
    }
  }
}

// The dashes in "10-12%" and "Pricing - $2m" aren't signs.
fn is_sign(pieces: [Piece], at: Int, first: Int) -> Bool {
  text_at(pieces, at) is "-" | "+"
    and (pieces.get(at + 1)?.is_attached else false)
    and (at > first or not pieces[at].is_attached or text_at(pieces, at - 1) == "(")
}

fn suffix_at(pieces: [Piece], first: Int, currency: Str) -> (Suffix, Int) {
  scale = scales.get(text_at(pieces, first))
  at = if scale is none { first } else { first + 1 }
  if currency != "" {
    return (Suffix { unit: :money, currency, scale: scale else :unit }, at)
  }

  (suffix, length) = phrase_at(pieces, at, suffixes) else (Suffix { unit: :count }, 0)
  (Suffix { ..suffix, scale: scale else suffix.scale }, at + length)
}

// A number's digits without its point, and how many of them are decimals.
fn digits_of(number: Piece) -> (Int, Size)? {
  if number.kind != :number { return (try number_words.find(number.text), 0) }
  (whole, rest) = number.text.cut('.')
  fraction = rest else ""

  // "4,6" is a decimal in much of Europe, and reading it as 46 would be worse than not reading it.
  if whole.cut_last(',') is (_, some(group)) and group.size != 3 { return none }
  (try "{whole.replace(",", "")}{fraction}".to_int(), fraction.size)
}
