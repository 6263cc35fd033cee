// Tells when the period of an abbreviation, which is no token of its own, also ends a sentence.
import unicode
import ./clauses { is_inside_phrase, is_pause }
import ./cues { wording_at }
import ./measure { is_preposition }
import ./pieces { Piece, is_initial }
import ./span { Span }
import ./tokens { Token, bullet_end, meaning_at }

// Wording can't tell "in the U.K. Costs ballooned" from "in the U.K. Retail segment". So before a
// capital, the period of initials or "plc." ends any sentence that they don't open. Initials that
// end in one of five letters are left to the next rule, as "U.S." is. The last token is the piece
// `at` this position.
pub fn end_at_initials(edit tokens: List<Token>, pieces: [Piece], at: Int, text: Str) {
  last = pieces[at]
  if not is_initial_or_plc(last.text) { return }
  if last.text[last.text.size - 2] is 'e' | 'g' | 'i' | 's' | 'u' { return }
  boundary = tokens.last_where(token => token.meaning is :stop | :bullet)
  word_before = pieces[..at].last_where(piece => piece.kind != :mark and not is_initial(piece.text))
  if (word_before?.span.end else 0) > (boundary?.span.end else 0)
      and text.bytes.get(last.span.end) == some('.')
      and leads_to_capital(pieces, at, boundary?.meaning is some(:bullet), text) {
    tokens.push(stop_at(last.span.end))
  }
}

pub fn is_initial_or_plc(word: Str) -> Bool { is_initial(word) or word == "plc" }

// It looks past quotes, brackets and line breaks. A sentence plainly goes on in "U.K., Canada" and
// "U.K.-Based", and so does a list from one bullet to the next.
fn leads_to_capital(pieces: [Piece], at: Int, is_in_bullet: Bool, text: Str) -> Bool {
  for next in at + 1..pieces.size {
    piece = pieces[next]
    if piece.text is "," | ";" | ":" | "/" | "&" { break }
    if is_in_bullet and bullet_end(pieces, next) is not none { break }
    if piece.kind == :mark { continue }
    return not (next == at + 1 and piece.is_attached)
      and unicode.is_upper(piece.span.text_in(text).chars.list()[0])
  }

  false
}

// Any abbreviation ends one if its clause already has a figure, and a capital then opens a new
// statement. It works backward, so that only the last period in "Acme Co. Ltd. Costs fell" does.
pub fn end_at_abbreviations(edit tokens: List<Token>, text: Str) {
  for next in reverse 1..tokens.size {
    period = tokens[next - 1].span.end
    if may_end_before(tokens, next, text)
        and clause_has_figure(tokens[..next], text)
        and opens_statement(tokens[next..], text) {
      tokens.insert(next, stop_at(period))
    }
  }
}

fn stop_at(period: Int) -> Token {
  Token { meaning: :stop, span: Span { start: period, end: period + 1 }, text: "." }
}

// "Vs.", "e.g." and "i.e." always lead on to something.
fn may_end_before(tokens: [Token], next: Int, text: Str) -> Bool {
  (period, start) = (tokens[next - 1].span.end, tokens[next].span.start)
  start > period + 1
    and text[period] == '.'
    and text[start] is 'A'..='Z'
    and tokens[next - 1].text is not "vs" | "approx" | "g" | "e"
}

// The clause goes on through ", mainly in", ", driven by" and ", Inc.", which bring no new subject.
fn clause_has_figure(tokens: [Token], text: Str) -> Bool {
  for at, token in reverse tokens {
    next = tokens.get(at + 1) else token
    match token.meaning {
      :figure(_) => return true
      :comma
        if is_preposition(next, text) or next.meaning is :partly or next.text is "inc" | "ltd" =>
          continue
      :because | :including | :offset if token.text != "because" or next.meaning is :of => continue
      else => if parts_clause(tokens, at) { return false }
    }
  }

  false
}

// Its subject has to lead to a verb, with nothing in between but an opening such as "In Q3," or a
// value, as in "Costs of $3.0m were".
pub fn opens_statement(tokens: [Token], text: Str) -> Bool {
  first = tokens[0]
  if first.span.text_in(text) is "The" | "This" | "That" | "These" | "It" | "We" | "Our" {
    return true
  }

  var has_opening = is_preposition(first, text)
    or first.meaning is :contrast | :side_clause | :basis(_)
    or first.text == "overall"
  for at in 1..tokens.size {
    match tokens[at].meaning {
      _ if is_main_verb(tokens, at, text) => return true
      :comma if has_opening and parts_clause(tokens, at) => has_opening = false
      :figure(_) => if tokens[at - 1].meaning is not :of { break }
      :comma
        if tokens[at - 1].text == "net" or text[tokens[at].span.start..].starts_with(", net,") =>
          continue
      else => if parts_clause(tokens, at) { break }
    }
  }

  false
}

fn parts_clause(tokens: [Token], at: Int) -> Bool {
  is_pause(tokens[at]) and not is_inside_phrase(tokens, at)
}

// Those in "Value Added Services", "stores hit by storms" and "led by Retail growing 5%" aren't.
fn is_main_verb(tokens: [Token], at: Int, text: Str) -> Bool {
  token = tokens[at]
  if text[token.span.start] is 'A'..='Z' or token.text.ends_with("ing") { return false }
  if token.meaning is :contributed or token.text == "hit" {
    return meaning_at(tokens, at + 1) is :figure(_)
  }

  token.meaning is :was
    or wording_at(tokens, at)?.form == some(:verb)
    or token.text is "has" | "have" | "had" | "came" | "stood" | "remained" | "doubled" | "halved"
}
