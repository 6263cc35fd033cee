// Spots an amount with a currency or a scale word, even in a form that isn't read as a figure, such
// as "$(4.0m)", "$4-5m" or "₹1.2 crore".
import ./fragments { is_multiplier }
import ./pieces { pieces_of }
import ./tokens { Token }
import ./units { currencies, scales }

// The position after the amount that starts at this token.
pub fn amount_end(tokens: [Token], first: Int, text: Str) -> Int? {
  token = tokens[first]
  if token.meaning is :figure(figure) {
    // A 10-K is a filing.
    is_scaled = figure.has_scale_word() and not token.span.text_in(text).ends_with("-K")
    return if figure.unit == :money or is_scaled { first + 1 } else { none }
  }

  if not is_currency(token.text) and not token.text[0].is_digit() {
    // As in "twenty million".
    return if is_multiplier(tokens.get(first + 1)?.text else "") { first + 2 } else { none }
  }

  next = run_end(tokens, first)
  pieces = pieces_of(token.span.through(tokens[next - 1].span).text_in(text))
  has_unit = pieces.any(piece => is_currency(piece.text) or is_scale_word(piece.text))
  if has_unit and pieces.any(piece => piece.kind == :number) { next } else { none }
}

// It takes in the numbers and marks that are joined to it, and any scale word.
fn run_end(tokens: [Token], first: Int) -> Int {
  var is_open = false
  for at in first + 1..tokens.size {
    token = tokens[at]
    is_inner = token.is_figure()
      or token.text[0].is_digit()
      or is_currency(token.text)
      or token.text is "(" | "-" | "/"
      or (token.text == ")" and is_open)
    is_attached = tokens[at - 1].span.end == token.span.start
    if not (is_inner and is_attached) and not is_scale_word(token.text) { return at }
    if token.text is "(" | ")" { is_open = token.text == "(" }
  }

  tokens.size
}

// That range has signs such as ₩ and ₽.
fn is_currency(word: Str) -> Bool {
  currencies.has(word) or word.chars.list() is ['\u{20a0}'..='\u{20bf}']
}

fn is_scale_word(word: Str) -> Bool { scales.has(word) or is_multiplier(word) }
