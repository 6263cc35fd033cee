// Makes ", which was a marked increase of 11%" read as ", an increase of 11%" does.
import ./tokens { Token, meaning_at }
import ./units { word_set }
import ./vocabulary { Wording }

// These say how large or how welcome a move was. "A price increase" is another thing's move.
const degree_words = word_set("""
  marked big large huge major substantial significant considerable sizeable sizable material
  meaningful notable noticeable clear dramatic sharp steep strong solid healthy robust impressive
  welcome encouraging disappointing moderate modest small slight minor marginal very
  """)

pub fn is_degree_word(token: Token) -> Bool { degree_words.has(token.text) }

// The words that add nothing become fillers, if the sentence ends with their phrase.
pub fn simplify_closings(edit tokens: List<Token>) {
  for comma in 0..tokens.size {
    if tokens[comma].meaning is not :comma { continue }
    next = opening_end(tokens, comma + 1) else continue
    if not is_last_move(tokens, next) { continue }
    for edit token in tokens[comma + 1..next] { token.meaning = :filler }
  }
}

// The position after an opening such as "which was a marked".
fn opening_end(tokens: [Token], first: Int) -> Int? {
  has_which = tokens.get(first)?.text == "which"
    and tokens.get(first + 1)?.text is some("was" | "is" | "represents" | "represented")
  article = if has_which { first + 2 } else { first }
  if tokens.get(article)?.text is not some("a" | "an") or tokens[article].meaning is not :filler {
    return none
  }

  length = try tokens[article + 1..].find_where(
    token => token.meaning is not :filler and not is_degree_word(token)
  )
  article + 1 + length
}

// Whether the rest of the sentence is only a move, such as "increase of $0.5m, or 11%".
fn is_last_move(tokens: [Token], first: Int) -> Bool {
  noun = if tokens[first].is_figure() { first + 1 } else { first }
  if meaning_at(tokens, noun) is not :direction(Wording { form: :noun, .. }) { return false }
  var next = noun + 1
  while meaning_at(tokens, next) is :of | :figure(_) | :comma | :also_called
      or tokens.get(next)?.text is some("(" | ")") {
    next += 1
  }

  meaning_at(tokens, next) is :stop
}
