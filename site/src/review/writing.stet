// Writes a value in the way that the analyst wrote one of their own figures.
import ../arithmetic/rounded { Range, Scale, last_place }
import ../reading/figure { Figure }
import ../reading/pieces { pieces_of }

pub data Style { prefix: Text = "", suffix: Text, scale: Scale = :unit, decimals: Size }

table ScaleWord | scale: Scale | long: Str  | short: Str {
  thousand      | :thousand    | "thousand" | "k"
  million       | :million     | "million"  | "m"
  billion       | :billion     | "billion"  | "bn"
  trillion      | :trillion    | "trillion" | "tn"
}

// The style keeps the figure's sign, if it has one.
pub fn style_of(figure: Figure, text: Str) -> Style {
  Style {
    prefix: text[figure.span.start..figure.digits.start],
    suffix: text[figure.digits.end..figure.span.end],
    scale: figure.scale,
    decimals: figure.decimals,
  }
}

pub fn Style.unsigned(self) -> Style {
  var style = self
  for sign in "- − – + ( )".words() {
    style.prefix = style.prefix.replace(sign, "")
    style.suffix = style.suffix.replace(sign, "")
  }

  style
}

// Writes the value's size, with more decimals if the style's own would be out by over a twentieth.
pub fn Style.size(self, value: i128) -> Text { @suited_to(value.abs()).size_in_own_scale(value) }

pub fn Style.size_in_own_scale(self, value: i128) -> Text {
  @around(@digits(value.abs(), value.abs() / 20))
}

pub fn Style.signed(self, value: i128) -> Text { "{minus_if(value)}{@unsigned().size(value)}" }

// A style with enough decimals to write each of these exactly, so that a column of them adds up.
pub fn Style.exact_for(self, values: [i128]) -> Style {
  var decimals = @decimals
  while last_place(@scale, decimals + 1) is some(finer)
      and values.any(value => value % (10 * finer) != 0) {
    decimals += 1
  }

  Style { ..self, decimals }
}

// The ends of a range get an extra decimal where they need it, as in "$4.55 million".
pub fn Style.range(self, range: Range) -> Text {
  style = @unsigned().suited_to(max(range.low.abs(), range.high.abs()))
  finer = Style { ..style, decimals: style.decimals + 1 }
  [low, high] = [range.low, range.high].map(value => {
    "{minus_if(value)}{style.prefix}{without_last_zeros(finer.digits(value.abs(), (range.high - range.low) / 20))}"
  }) else panic("a range has two ends")

  "{low}{if style.suffix.size <= 2 { style.suffix } else { "" }} to {high}{style.suffix}"
}

// The figure as it's written, with a minus if only its words made it negative, as in "a loss of
// $2.0m". One that goes by its size has already lost its sign.
pub fn with_its_sign(figure: Figure, text: Str) -> Text {
  written = figure.span.text_in(text)
  has_minus = pieces_of(style_of(figure, text).prefix).any(piece => piece.text is "-" | "(")
  if figure.sign != :minus or figure.value == 0 or has_minus { return written }
  is_spelled = text[figure.digits.start].lower_ascii() is 'a'..='z'
  "{if is_spelled { "minus " } else { "−" }}{written.replace("+", "")}"
}

pub fn capitalized(text: Str) -> Text {
  initial = text.first_bytes(1)
  "{initial.upper_ascii()}{text[initial.size..]}"
}

fn minus_if(value: i128) -> Str {
  if value < 0 { "−" } else { "" }
}

fn without_last_zeros(digits: Str) -> Text {
  var kept = Text(digits)
  while kept.has('.') and (kept.ends_with("0") or kept.ends_with(".")) {
    kept.truncate(kept.size - 1)
  }

  kept
}

fn Style.around(self, digits: Str) -> Text {
  singular = @suffix.replace("points", "point")
  is_plural = digits != "1" and (singular.ends_with(" point") or @suffix.ends_with("points"))
  "{@prefix}{digits}{singular}{if is_plural { "s" } else { "" }}"
}

// Adds decimals until the digits are within the tolerance, or there can be no more.
fn Style.digits(self, size: i128, tolerance: i128) -> Text {
  var decimals: Size = 0, place = @scale.size
  while decimals < @decimals or (nearest(size, place) * place - size).abs() > tolerance {
    place = last_place(@scale, decimals + 1) else break
    decimals += 1
  }

  digits = "{nearest(size, place)}".pad_start(decimals + 1, fill: '0')
  whole = with_commas(digits[..digits.size - decimals])
  if decimals == 0 { whole } else { "{whole}.{digits[digits.size - decimals..]}" }
}

fn nearest(size: i128, place: i128) -> i128 { (size + place / 2) / place }

fn with_commas(digits: Str) -> Text {
  if digits.size <= 3 { return digits }
  "{with_commas(digits[..digits.size - 3])},{digits[digits.size - 3..]}"
}

// Changes the scale word if it's far from the value's, so that "$0.0046 billion" is "$4.6 million".
fn Style.suited_to(self, size: i128) -> Style {
  if size == 0 or @scale.size / 100 <= size < @scale.size * 1000 or @scale.size <= Scale.unit.size {
    return self
  }

  word = pieces_of(@suffix).first_where(piece => piece.kind == :word) else return self
  better =
    ScaleWord.all.last_where(candidate => candidate.scale.size <= size) else ScaleWord.thousand
  name = if word.text.size > 3 { better.long } else { better.short }
  Style {
    ..self,
    suffix: "{@suffix[..word.span.start]}{name}{@suffix[word.span.end..]}",
    scale: better.scale,
    decimals: if size >= 100 * better.scale.size { 0 } else { max(@decimals, 1) },
  }
}
