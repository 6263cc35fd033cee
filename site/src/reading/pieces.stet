// Cuts text into words, numbers and marks.
import ./span { Span }

pub type Kind = word | number | mark

// The text is in lower case, with plain dashes and apostrophes. A piece `is_attached` if there's no
// space before it.
pub data Piece { kind: Kind, text: Text, span: Span, is_attached: Bool }

const abbreviations = Set.of(
  "vs approx inc corp co ltd no e g i u s k jan feb mar apr jun jul aug sep sept oct nov dec".words()
    .map(word => Text(word))
)

pub fn pieces_of(text: Str) -> List<Piece> {
  chars = text.chars.list()
  var pieces = List<Piece>(), at = 0, is_attached = false
  for index, char in chars {
    span = Span { start: at, end: at + "{char}".size }
    at = span.end
    if is_blank(char) {
      is_attached = false
      continue
    }

    next = chars.get(index + 1) else ' '
    if is_attached {
      edit last = pieces[pieces.size - 1]
      if is_silent(char, last, next) { continue }
      if last.span.end == span.start and continues(last.kind, char, next) {
        last.text.add(plain(char))
        last.span.end = span.end
        continue
      }
    }

    follows_word = is_attached and pieces[pieces.size - 1].kind != :mark
    pieces.push(Piece {
      kind: kind_of(char, next, follows_word),
      text: plain(char),
      span,
      is_attached,
    })

    is_attached = char != '\n'
  }

  pieces
}

// The text of the piece at this position, or "" past either end.
pub fn text_at(pieces: [Piece], at: Int) -> Text { pieces.get(at)?.text else "" }

// The longest phrase of up to four pieces that starts here, as its meaning and its length.
pub fn phrase_at<T: Copy>(pieces: [Piece], at: Int, phrases: Map<Text, T>) -> (T, Int)? {
  var phrase = "", found: (T, Int)? = none
  for index in at..min(at + 4, pieces.size) {
    if index > at { phrase.push(' ') }
    phrase.add(pieces[index].text)
    if phrases.get(phrase) is some(meaning) { found = (meaning, index + 1 - at) }
  }

  found
}

fn kind_of(char: Char, next: Char, follows_word: Bool) -> Kind {
  if char.is_digit() or (char == '.' and next.is_digit() and not follows_word) { return :number }
  if is_letter(char) { :word } else { :mark }
}

fn continues(kind: Kind, char: Char, next: Char) -> Bool {
  match kind {
    :word => is_letter(char) or char.is_digit() or (char is '\'' | '’' | '&' and is_letter(next))
    :number => char.is_digit() or (char is ',' | '.' and next.is_digit())
    :mark => false
  }
}

// The hyphens in "50-basis-point" and the period in "vs." add nothing.
fn is_silent(char: Char, last: Piece, next: Char) -> Bool {
  (char == '-' and last.kind != :mark and is_letter(next))
    or (char == '.' and abbreviations.has(last.text) and (last.text != "k" or not last.is_attached))
}

fn is_letter(char: Char) -> Bool { char is 'a'..='z' | 'A'..='Z' | 'À'..='Ö' | 'Ø'..='\u{1fff}' }

fn is_blank(char: Char) -> Bool {
  char is ' ' | '\t' | '\r' | '\u{a0}' | '\u{2000}'..='\u{200b}' | '\u{202f}'
}

fn plain(char: Char) -> Text {
  match char {
    '−' | '–' | '‑' => "-"
    '’' => "'"
    else => "{char}".lower_ascii()
  }
}
