// Where a sentence ends. The whole rule is in this file, in this order, and abbreviations.stet has
// the spellings that it goes by.
//
// 1. A period, "!", "?" or a line break is a stop. But the period of an abbreviation or of initials
//    is part of its word, so it's only a stop by rule 3 or 4.
// 2. A line break is no stop if the text has only been wrapped there.
// 3. The period of initials or "plc." is a stop before a capital, unless they open the sentence or
//    end in E, G, I, S or U.
// 4. The period of any abbreviation is a stop between a clause with a figure and a new statement,
//    unless it's one that leads on, as "e.g." does.
// 5. Some stops may be false, as in "St. Louis". A list that ends at one isn't added up.
// 6. A line that ends in initials or "plc." has no closing period, and so may be a heading, unless
//    it's a statement.
//
// `tokens_of` applies the first four, and leaves a `:stop` token at each end.
import unicode
import ./abbreviations { ends_lead_in, is_abbreviation, is_initial }
import ./clauses { parts_clause }
import ./measure { is_preposition }
import ./new_statements { opens_with_bullet_or_verb, opens_with_subject }
import ./pieces { Piece, bullet_end, is_attached, text_at }
import ./span { Span }
import ./tokens { Token, meaning_at }
import ./units { currencies }
import ./vocabulary { Meaning }

pub fn sentences_of(tokens: [Token]) -> List<List<Token>> {
  var sentences = List<List<Token>>()
  for at, token in tokens {
    if token.meaning is :stop { continue }
    if meaning_at(tokens, at - 1) is :stop { sentences.push([]) }
    sentences[sentences.size - 1].push(token)
  }

  sentences
}

// Rule 1. The period in "acme.com" is inside a word.
pub fn is_stop(pieces: [Piece], at: Int) -> Bool {
  is_mid_word = is_attached(pieces, at + 1) and pieces[at + 1].kind != :mark
  pieces[at].text == "\n" or (pieces[at].text is "." | "!" | "?" and not is_mid_word)
}

// Rule 2. Text that's pasted from a PDF has line breaks in the middle of its sentences. Those that
// could split a figure or a phrase, as in "$4.6" and then "million", have to go before either is
// read.
pub fn unwrapped(pieces: [Piece], text: Str) -> List<Piece> {
  var kept = List<Piece>()
  for at, piece in pieces {
    if piece.text != "\n" or not carries_on(pieces, at + 1, text) { kept.push(piece) }
  }

  kept
}

// Whether the line that starts at this piece plainly belongs with the one before.
fn carries_on(pieces: [Piece], first: Int, text: Str) -> Bool {
  piece = pieces.get(first) else return false
  if text_at(pieces, first - 2) == "\n" { return false }
  is_lettered_item = piece.text.size == 1 and text_at(pieces, first + 1) == ")"
  (text[piece.span.start] is 'a'..='z' | '%' and not is_lettered_item)
    or (piece.kind == :number and currencies.has(text_at(pieces, first - 2)))
}

// Rule 2, once the meaning `before` the line break is known. A line with a capital or a figure
// first carries on if the one before can't end as it does. A note can end with "rose" or "total",
// so those only lead on to a figure.
pub fn is_wrapped_line(pieces: [Piece], at: Int, text: Str, before: Meaning) -> Bool {
  next = pieces.get(at + 1) else return false
  if pieces[at].text != "\n" or next.text == "\n" or bullet_end(pieces, at + 1) is not none {
    return false
  }

  match before {
    _ if text[next.span.start] is 'a'..='z' => true
    :to | :from | :versus | :by | :was | :of | :also_called | :joiner | :comma | :hedge(_) => true
    :because | :comprising | :including | :offset => true
    :filler if text_at(pieces, at - 1) is "a" | "an" | "the" => true
    :filler | :direction(_) | :contributed | :subtracted => text[next.span.start] is not 'A'..='Z'
    else => false
  }
}

// Rule 3. Wording can't tell "in the U.K. Costs ballooned" from "in the U.K. Retail segment". It's
// taken for the end, so that one sentence's figures aren't given to the next. The last token is the
// piece `at` this position.
pub fn end_at_initials(edit tokens: List<Token>, pieces: [Piece], at: Int, text: Str) {
  last = pieces[at]
  if not is_initial_or_plc(last.text) or ends_in_abbreviation(last.text) { return }
  boundary = tokens.last_where(token => token.meaning is :stop | :bullet)
  word_before = pieces[..at].last_where(piece => piece.kind != :mark and not is_initial(piece.text))
  opens_sentence = (word_before?.span.end else 0) <= (boundary?.span.end else 0)
  if not opens_sentence
      and text.bytes.get(last.span.end) == some('.')
      and leads_to_capital(pieces, at, boundary?.meaning is some(:bullet), text) {
    tokens.push(stop_at(last.span.end))
  }
}

fn is_initial_or_plc(word: Str) -> Bool { is_initial(word) or word == "plc" }

// "U.S. Retail" has to stay whole, so "U.S." is left to rule 4. The letters of "U.S.", "e.g." and
// "i.e." each count as an abbreviation, so any initials that end in one of those five are too, as
// "U.A.E." and "A.G." are. Nothing in English sets them apart from "U.K.".
fn ends_in_abbreviation(word: Str) -> Bool {
  is_initial(word) and is_abbreviation("{Char(word[word.size - 2])}")
}

// It looks past quotes, brackets and line breaks. A sentence plainly goes on in "U.K., Canada" and
// "U.K.-Based", and so does a list from one bullet to the next.
fn leads_to_capital(pieces: [Piece], at: Int, is_in_bullet: Bool, text: Str) -> Bool {
  for next in at + 1..pieces.size {
    piece = pieces[next]
    if piece.text is "," | ";" | ":" | "/" | "&" { break }
    if is_in_bullet and bullet_end(pieces, next) is not none { break }
    if piece.kind == :mark { continue }
    return not (next == at + 1 and piece.is_attached)
      and unicode.is_upper(piece.span.text_in(text).chars.list()[0])
  }

  false
}

// Rule 4. With no figure yet, the words may all be one subject, as in "Revenue from the U.S.
// Government rose". It works backward, so that only the last period in "Acme Co. Ltd. Costs fell"
// is a stop.
pub fn end_at_abbreviations(edit tokens: List<Token>, text: Str) {
  for next in reverse 1..tokens.size {
    period = tokens[next - 1].span.end
    if has_period_and_capital(tokens, next, text)
        and not ends_lead_in(tokens[next - 1].text)
        and clause_has_figure(tokens[..next], text)
        and opens_with_subject(tokens[next..], text) {
      tokens.insert(next, stop_at(period))
    }
  }
}

// A period that's between two tokens, and is no token itself, is an abbreviation's.
fn has_period_and_capital(tokens: [Token], next: Int, text: Str) -> Bool {
  (period, start) = (tokens[next - 1].span.end, tokens[next].span.start)
  start > period + 1 and text[period] == '.' and text[start] is 'A'..='Z'
}

// The clause goes on through ", mainly in", ", driven by" and ", Inc.", which bring no new subject.
fn clause_has_figure(tokens: [Token], text: Str) -> Bool {
  for at, token in reverse tokens {
    next = tokens.get(at + 1) else token
    match token.meaning {
      :figure(_) => return true
      :comma
        if is_preposition(next, text) or next.meaning is :partly or next.text is "inc" | "ltd" =>
          continue
      :because | :including | :offset if token.text != "because" or next.meaning is :of => continue
      else => if parts_clause(tokens, at) { return false }
    }
  }

  false
}

fn stop_at(period: Int) -> Token {
  Token { meaning: :stop, span: Span { start: period, end: period + 1 }, text: "." }
}

// Rule 5. Whether the stop between the `last` token and the `next` sentence may be false.
pub fn may_be_cut_short(last: Token, next: [Token], text: Str) -> Bool {
  has_doubtful_stop(last, next[0].span.start, text)
    and not opens_with_bullet_or_verb(next)
    and not (text[last.span.end] == '.' and opens_with_subject(next, text))
}

// Whether all that follows the `last` token, up to `next`, is a lone line break, or the period of
// initials, "plc." or a short word with a capital.
pub fn has_doubtful_stop(last: Token, next: Int, text: Str) -> Bool {
  gap = text[last.span.end..next]
  line_breaks = gap.bytes.count(byte => byte == '\n')
  if gap.is_blank() { return line_breaks == 1 }
  word = last.span.text_in(text).bytes
  is_short = word.size <= 3 and word[0] is 'A'..='Z' and word[1..].all(byte => byte is 'a'..='z')
  gap.trim() == "." and line_breaks <= 1 and (is_short or is_initial_or_plc(last.text))
}

// Rule 6. Whether a line break comes `after` the sentence, with no closing period. That in "Results
// in the U.K." is only part of a name, but that in "Demand was weak in the U.K." closes a
// statement.
pub fn ends_line_unclosed(sentence: [Token], after: [Token], text: Str) -> Bool {
  match after {
    [next, ..] if next.text == "\n" => true
    [period, next, ..] if period.text == "." and next.text == "\n" =>
      is_initial_or_plc(sentence[sentence.size - 1].text) and not opens_with_subject(sentence, text)
    else => false
  }
}
