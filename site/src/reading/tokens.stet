// Gives each word, phrase, figure and mark its meaning.
import ./closings { simplify_closings }
import ./figure { Figure, Hedge, figure_at }
import ./fragments { is_fragment }
import ./pieces { Piece, bullet_end, is_attached, phrase_at, pieces_of, text_at }
import ./sentence_ends {
  end_at_abbreviations, end_at_initials, is_stop, is_wrapped_line, unwrapped,
}
import ./span { Span }
import ./units { word_set }
import ./vocabulary { Meaning, Wording, meanings }

// The text is that of the token's first piece.
pub data Token { meaning: Meaning, span: Span, text: Text }

pub fn Token.is_figure(self) -> Bool { @meaning is :figure(_) }

pub fn Token.is_verb(self) -> Bool { @meaning is :direction(wording) and wording.form == :verb }

// Past either end, it's as if a sentence had ended.
pub fn meaning_at(tokens: [Token], at: Int) -> Meaning { tokens.get(at)?.meaning else :stop }

const month_names = """
  january february march april may june july august september october november december
  jan feb mar apr jun jul aug sep sept oct nov dec
  """

pub const months = word_set(month_names)

pub const calendar_words =
  word_set("{month_names} week weeks month months quarter quarters year years")

pub fn tokens_of(text: Str) -> List<Token> {
  pieces = unwrapped(pieces_of(text), text)
  var tokens = List<Token>(), at = 0
  while at < pieces.size {
    (meaning, next) = next_meaning(pieces, at)
    span = pieces[at].span.through(pieces[next - 1].span)
    if not is_wrapped_line(pieces, at, text, meaning_at(tokens, tokens.size - 1)) {
      tokens.push(Token { meaning, span, text: pieces[at].text })
    }

    join_hedge(edit tokens)
    join_brackets(edit tokens)
    keep_owner_in_name(edit tokens)
    end_at_initials(edit tokens, pieces, at, text)
    at = next
  }

  end_at_abbreviations(edit tokens, text)
  simplify_closings(edit tokens)
  tokens
}

// It's much quicker to rule out the words that begin no phrase.
const first_words = Set.of(meanings.keys().map(phrase => Text(phrase.cut(' ').0)))

fn next_meaning(pieces: [Piece], at: Int) -> (Meaning, Int) {
  if bullet_end(pieces, at) is some(next) { return (:bullet, next) }
  if is_stop(pieces, at) { return (:stop, at + 1) }
  if is_prior_period(pieces, at) { return (:versus, at + 1) }
  if figure_at(pieces, at) is some((figure, next)) {
    is_skipped =
      is_in_range(pieces, at, next) or is_date(pieces, at, next) or is_fragment(pieces, at, next)
    if is_skipped { return (:other, next) }
    (hedge, length) = hedge_after(pieces, next)
    return (:figure(Figure { ..figure, hedge }), next + length)
  }

  // As in "c.20%". Anywhere else, that period may end a sentence.
  if pieces[at].text == "c"
      and text_at(pieces, at + 1) == "."
      and figure_at(pieces, at + 2) is not none {
    return (:hedge(:about), at + 2)
  }

  if not first_words.has(pieces[at].text) { return (:other, at + 1) }
  (meaning, length) = phrase_at(pieces, at, meanings) else (:other, 1)

  // As in "fell 5% on weakened demand to $4m".
  is_adjective = meaning is :direction(Wording { form: :verb, merit: some(_), .. })
    and text_at(pieces, at - 1) is "on" | "in" | "amid"
  (if is_adjective { :other } else { meaning }, at + length)
}

// The hedge in "5% or more" and "5%+", and its length. In "$1m or more than 5%" and "$3m+$2m", the
// words lead to the next figure.
fn hedge_after(pieces: [Piece], at: Int) -> (Hedge, Int) {
  match (text_at(pieces, at), text_at(pieces, at + 1)) {
    ("or", _) if text_at(pieces, at + 2) == "than" => (:plain, 0)
    ("or", "more" | "greater") => (:at_least, 2)
    ("or", "less" | "fewer") => (:at_most, 2)
    ("+", _) if is_attached(pieces, at) and figure_at(pieces, at + 1) is none => (:at_least, 1)
    else => (:plain, 0)
  }
}

// British reports put the comparison after a colon, as in "£4.6m (H1 2025: £4.1m)".
fn is_prior_period(pieces: [Piece], at: Int) -> Bool {
  pieces[at].text == ":"
    and text_at(pieces, at - 1).bytes.any(byte => byte.is_digit())
    and (text_at(pieces, at - 2) == "(" or text_at(pieces, at - 3) == "(")
}

// Neither number in "10-12%" or "9/30" is a figure by itself.
fn is_in_range(pieces: [Piece], first: Int, next: Int) -> Bool {
  joins_numbers(pieces, first - 1) or joins_numbers(pieces, next)
}

fn joins_numbers(pieces: [Piece], at: Int) -> Bool {
  text_at(pieces, at) is "-" | "/"
    and is_attached(pieces, at)
    and is_attached(pieces, at + 1)
    and figure_at(pieces, at + 1) is not none
}

fn is_date(pieces: [Piece], first: Int, next: Int) -> Bool {
  if next > first + 1 { return false }
  number = pieces[first].text.to_int() else return false
  1900 <= number <= 2100
    or calendar_words.has(text_at(pieces, first - 1))
    or calendar_words.has(text_at(pieces, next))
}

// "Rose over 10%" hedges a figure, but "up 10% over $4 million" compares one.
fn join_hedge(edit tokens: List<Token>) {
  last = tokens.size - 1
  (:hedge(hedge), :figure(figure)) =
    (meaning_at(tokens, last - 1), meaning_at(tokens, last)) else return
  if hedge != :about and meaning_at(tokens, last - 2) is :figure(_) {
    tokens[last - 1].meaning = :versus
  } else {
    tokens[last].meaning = :figure(Figure { ..figure, hedge })
    _ = tokens.remove(last - 1)
  }
}

// Brackets make a minus in "fell to ($0.05)", where they can't be a parenthetical.
fn join_brackets(edit tokens: List<Token>) {
  [.., cue, opening, inside, closing] = tokens[..] else return
  :figure(figure) = inside.meaning else return
  if opening.text != "("
      or closing.text != ")"
      or cue.meaning is not :to | :from | :versus | :was | :of {
    return
  }

  span = opening.span.through(closing.span)
  joined = Token { ..inside, span, meaning: :figure(Figure { ..figure, span, sign: :minus }) }
  tokens.truncate(tokens.size - 3)
  tokens.push(joined)
}

// "Net loss attributable to common stockholders" is a line's name. After a move, as in "fell $5m, a
// loss attributable to price", the word gives a cause.
fn keep_owner_in_name(edit tokens: List<Token>) {
  if tokens.last()?.text != "attributable" { return }
  lead = tokens[..tokens.size - 1]
  before =
    lead.find_last_where(token => token.meaning is not :other | :filler | :loss | :profit) else -1
  follows_move = match meaning_at(lead, before) {
    :figure(_) | :direction(_) => true
    :comma => lead.get(before + 1)?.text == "a"
    else => false
  }

  if not follows_move and lead[before + 1..].any(token => token.meaning is :loss | :profit) {
    tokens[tokens.size - 1].meaning = :other
  }
}
