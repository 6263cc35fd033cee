// Tells whether a new statement begins.
import ./clauses { is_pause, parts_clause }
import ./cues { wording_at }
import ./measure { is_preposition }
import ./tokens { Token, meaning_at }

// It opens with a word such as "The" or "We", or its subject leads to a verb, with nothing in
// between but an opening such as "In Q3," or a value, as in "Costs of $3.0m were".
pub fn opens_with_subject(tokens: [Token], text: Str) -> Bool {
  first = tokens[0]
  if first.span.text_in(text) is "The" | "This" | "That" | "These" | "It" | "We" | "Our" {
    return true
  }

  var has_opening = is_preposition(first, text)
    or first.meaning is :contrast | :side_clause | :basis(_)
    or first.text == "overall"
  for at in 1..tokens.size {
    match tokens[at].meaning {
      _ if is_main_verb(tokens, at, text) => return true
      :comma if has_opening and parts_clause(tokens, at) => has_opening = false
      :figure(_) => if tokens[at - 1].meaning is not :of { break }
      :comma
        if tokens[at - 1].text == "net" or text[tokens[at].span.start..].starts_with(", net,") =>
          continue
      else => if parts_clause(tokens, at) { break }
    }
  }

  false
}

// Those in "Value Added Services", "stores hit by storms" and "led by Retail growing 5%" aren't.
fn is_main_verb(tokens: [Token], at: Int, text: Str) -> Bool {
  token = tokens[at]
  if text[token.span.start] is 'A'..='Z' or token.text.ends_with("ing") { return false }
  if token.meaning is :contributed or token.text == "hit" {
    return meaning_at(tokens, at + 1) is :figure(_)
  }

  token.meaning is :was
    or wording_at(tokens, at)?.form == some(:verb)
    or token.text is "has" | "have" | "had" | "came" | "stood" | "remained" | "doubled" | "halved"
}

// The verb has to come before any pause or figure, as in "Costs fell".
pub fn opens_with_bullet_or_verb(sentence: [Token]) -> Bool {
  opening = sentence[
    ..sentence.find_where(token => is_pause(token) or token.is_figure()) else sentence.size
  ]
  sentence[0].meaning is :bullet
    or opening.any(token => token.is_verb() or token.meaning is :was | :contributed)
}
