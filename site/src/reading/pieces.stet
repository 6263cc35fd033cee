// Cuts text into words, numbers and marks.
import ./abbreviations { end_of_initials, is_letter, owns_period }
import ./span { Span }

pub type Kind = word | number | mark

// The text is in lower case, with plain dashes and apostrophes. A piece `is_attached` if there's no
// space before it. Initials keep their last period in their text, though not in their span, so that
// the "A" of "S.A." is no article and the "p" of "p.a." isn't pence.
pub data Piece { kind: Kind, text: Text, span: Span, is_attached: Bool }

pub fn pieces_of(text: Str) -> List<Piece> {
  chars = text.chars.list()
  var pieces = List<Piece>(), at = 0, is_attached = false, initials_start = 0, initials_end = 0
  for index, char in chars {
    span = Span { start: at, end: at + "{char}".size }
    at = span.end
    if is_blank(char) {
      is_attached = false
      continue
    }

    next = chars.get(index + 1) else ' '
    if is_attached {
      edit last = pieces[pieces.size - 1]
      if is_silent(char, last, next) { continue }
      if last.span.end == span.start and continues(last.kind, char, next) {
        last.text.add(plain(char))
        last.span.end = span.end
        continue
      }
    }

    if index >= initials_end {
      (initials_start, initials_end) = (index, end_of_initials(chars, index))
    } else if index > initials_start + 2 {
      // Some rules count words, so longer initials make two pieces, as "U.S." does.
      edit second = pieces[pieces.size - 1]
      second.text.add("{plain(char)}.")
      second.span.end = span.end
      continue
    }

    follows_word = is_attached and pieces[pieces.size - 1].kind != :mark
    pieces.push(Piece {
      kind: kind_of(char, next, follows_word),
      text: if index < initials_end { "{plain(char)}." } else { plain(char) },
      span,
      is_attached,
    })

    is_attached = char != '\n'
  }

  pieces
}

// The text of the piece at this position, or "" past either end.
pub fn text_at(pieces: [Piece], at: Int) -> Text { pieces.get(at)?.text else "" }

pub fn is_attached(pieces: [Piece], at: Int) -> Bool { pieces.get(at)?.is_attached else false }

// The position after the bullet or the item number that begins here.
pub fn bullet_end(pieces: [Piece], at: Int) -> Int? {
  if text_at(pieces, at - 1) is not "" | "\n" { return none }
  is_numbered = pieces[at].kind == :number and text_at(pieces, at + 1) is "." | ")"
  next = at + if is_numbered { 2 } else { 1 }
  is_bullet = is_numbered or pieces[at].text is "-" | "*" | "•" | "·"
  if is_bullet and not is_attached(pieces, next) { next } else { none }
}

// The longest phrase of up to four pieces that starts here, as its meaning and its length.
pub fn phrase_at<T: Copy>(pieces: [Piece], at: Int, phrases: Map<Text, T>) -> (T, Int)? {
  var phrase = "", found: (T, Int)? = none
  for index in at..min(at + 4, pieces.size) {
    if index > at { phrase.push(' ') }
    phrase.add(pieces[index].text)
    if phrases.get(phrase) is some(meaning) { found = (meaning, index + 1 - at) }
  }

  found
}

fn kind_of(char: Char, next: Char, follows_word: Bool) -> Kind {
  if char.is_digit() or (char == '.' and next.is_digit() and not follows_word) { return :number }
  if is_letter(char) { :word } else { :mark }
}

fn continues(kind: Kind, char: Char, next: Char) -> Bool {
  match kind {
    :word => is_letter(char) or char.is_digit() or (char is '\'' | '’' | '&' and is_letter(next))
    :number => char.is_digit() or (char is ',' | '.' and next.is_digit())
    :mark => false
  }
}

// The hyphens in "50-basis-point" and the period in "vs." add nothing.
fn is_silent(char: Char, last: Piece, next: Char) -> Bool {
  (char == '-' and last.kind != :mark and is_letter(next))
    or (char == '.' and owns_period(last.text, last.is_attached))
}

fn is_blank(char: Char) -> Bool {
  char is ' ' | '\t' | '\r' | '\u{a0}' | '\u{2000}'..='\u{200b}' | '\u{202f}'
}

fn plain(char: Char) -> Text {
  match char {
    '−' | '–' | '‑' => "-"
    '’' => "'"
    else => "{char}".lower_ascii()
  }
}
