// Spots a figure that's only part of a longer number, in a form that the page doesn't read.
import ./pieces { Piece, text_at }
import ./units { number_words }

// The figure has the pieces from `first` up to `next`.
pub fn is_fragment(pieces: [Piece], first: Int, next: Int) -> Bool {
  continues_at(pieces, first) or continues_at(pieces, next) or ends_spelled_number(pieces, first)
}

// Whether the number before this piece goes on in it, as in "1 200", "2½" and "1.2 crore".
fn continues_at(pieces: [Piece], at: Int) -> Bool {
  last = pieces.get(at - 1) else return false
  (last.kind == :number and is_fraction(pieces, at))
    or (is_multiplier(text_at(pieces, at)) and (last.kind == :number or is_multiplier(last.text)))
    or (last.text == "point" and number_words.has(text_at(pieces, at)))
    or are_groups(last.text, text_at(pieces, at))
    or (text_at(pieces, at) == "'" and are_groups(last.text, text_at(pieces, at + 1)))
    or (last.text == "'" and are_groups(text_at(pieces, at - 2), text_at(pieces, at)))
}

fn is_fraction(pieces: [Piece], at: Int) -> Bool {
  text_at(pieces, at) is "¼" | "½" | "¾" | "⅓" | "⅔"
    or (text_at(pieces, at) is "1" | "2" | "3" and text_at(pieces, at + 1) == "/")
}

pub fn is_multiplier(word: Str) -> Bool {
  word is "hundred" | "thousand" | "million" | "billion" | "lakh" | "lakhs" | "crore" | "crores"
}

// Whether these could be groups of digits in one number.
fn are_groups(left: Str, right: Str) -> Bool {
  digits = right.bytes.find_where(byte => not byte.is_digit()) else right.size
  1 <= left.size <= 3
    and left.bytes.all(byte => byte.is_digit())
    and digits == 3
    and (right.size == 3 or right[3] == '.')
}

// As in "twenty-five" and "a hundred and five".
fn ends_spelled_number(pieces: [Piece], first: Int) -> Bool {
  if not number_words.has(pieces[first].text) { return false }
  before = text_at(pieces, first - 1)
  before is "twenty" | "thirty" | "forty" | "fifty" | "sixty" | "seventy" | "eighty" | "ninety"
      | "hundred"
    or (before == "and" and text_at(pieces, first - 2) == "hundred")
}
