// Tells whether a new statement begins. It's asked in five places, which have different words to go
// by, and different things to lose by a wrong answer.
//
// After a period that may not be a stop:
// - `opens_with_subject` is enough to end the sentence there, so it knows openings and more verbs.
// - `opens_with_bullet_or_verb` only confirms a stop that's already there, even a line break.
//
// Inside a sentence:
// - `surely_starts_clause` ends the search for a skipped amount, so in doubt it says no.
// - `may_start_clause` only leaves a word in the next sentence unchecked, so in doubt it says yes.
// - `turns_from_causes` ends a list, where a subject and a verb may be just one more cause.
import ./cause { is_naming }
import ./clauses { is_pause, parts_clause }
import ./cues { wording_at }
import ./measure { is_measure_word, is_noun, is_preposition }
import ./periods { is_period_word }
import ./tokens { Token, meaning_at }

// It opens with a word such as "The" or "We", or its subject leads to a verb, with nothing in
// between but an opening such as "In Q3," or a value, as in "Costs of $3.0m were".
pub fn opens_with_subject(tokens: [Token], text: Str) -> Bool {
  first = tokens[0]
  if first.span.text_in(text) is "The" | "This" | "That" | "These" | "It" | "We" | "Our" {
    return true
  }

  var has_opening = is_preposition(first, text)
    or first.meaning is :contrast | :side_clause | :basis(_)
    or first.text == "overall"
  for at in 1..tokens.size {
    match tokens[at].meaning {
      _ if is_main_verb(tokens, at, text) => return true
      :comma if has_opening and parts_clause(tokens, at) => has_opening = false
      :figure(_) => if tokens[at - 1].meaning is not :of { break }
      :comma
        if tokens[at - 1].text == "net" or text[tokens[at].span.start..].starts_with(", net,") =>
          continue
      else => if parts_clause(tokens, at) { break }
    }
  }

  false
}

// Those in "Value Added Services", "stores hit by storms" and "led by Retail growing 5%" aren't.
fn is_main_verb(tokens: [Token], at: Int, text: Str) -> Bool {
  token = tokens[at]
  if text[token.span.start] is 'A'..='Z' or token.text.ends_with("ing") { return false }
  if token.meaning is :contributed or token.text == "hit" {
    return meaning_at(tokens, at + 1) is :figure(_)
  }

  token.meaning is :was
    or wording_at(tokens, at)?.form == some(:verb)
    or token.text is "has" | "have" | "had" | "came" | "stood" | "remained" | "doubled" | "halved"
}

// The verb has to come before any pause or figure, as in "Costs fell".
pub fn opens_with_bullet_or_verb(sentence: [Token]) -> Bool {
  opening = sentence[
    ..sentence.find_where(token => is_pause(token) or token.is_figure()) else sentence.size
  ]
  sentence[0].meaning is :bullet
    or opening.any(token => token.is_verb() or token.meaning is :was | :contributed)
}

// As in "…, and costs were", but not "in Europe and Asia" or "…, but below last year's".
pub fn surely_starts_clause(tokens: [Token], at: Int, text: Str) -> Bool {
  link = tokens[at].meaning
  if link is not :comma | :colon | :joiner | :contrast | :semicolon { return false }
  rest = tokens[at + 1..]
  size = rest.find_where(token => is_pause(token) or token.is_figure() or token.text == "(")
    else rest.size
  phrase = rest[..size]
  verb = phrase.find_where(token => token.is_verb() or token.meaning is :was)
  name = phrase[..verb else size].filter(
    token => token.meaning is not :filler and not is_period_word(token)
  )
  if name.is_empty() or name.any(may_compare) { return false }
  if name[0].text is "we" | "they" or (verb is not none and name.any(is_measure_word)) {
    return true
  }

  if not is_noun(name[0]) or not is_naming(name[0]) or is_preposition(name[0], text) {
    return false
  }

  // Its verb may be unknown or come later, as in "costs stayed at" and "costs of $3.0m were".
  may_have_verb = meaning_at(rest, size + 1) is :was
    or name[1..].any(token => token.text.ends_with("ed") or token.text is "came" | "stood" | "held")
  is_parted = link is :contrast | :semicolon or (link is :joiner and not joins_names(tokens, at))
  verb is not none or (is_parted and may_have_verb and not name[0].text.ends_with("'s"))
}

pub fn may_compare(token: Token) -> Bool {
  token.meaning is :versus
    or token.text is "compares" | "comparison" | "contrast" | "contrasts" | "line" | "above"
      | "below" | "ahead" | "behind" | "short" | "previously"
}

// Its verb may be one that the page doesn't know, as in "…, and wages ballooned".
pub fn may_start_clause(sentence: [Token], at: Int, follows_move: Bool) -> Bool {
  match sentence[at].meaning {
    :semicolon => true
    :contrast =>
      sentence[at].text is not "however" | "meanwhile" and (at > 0 or sentence[at].text != "but")
    :joiner if follows_move => not joins_names(sentence, at)
    :joiner => sentence[..at].any(token => token.meaning is :was)
    :colon => follows_move and sentence.get(at + 1) is some(next) and is_naming(next)
    else => false
  }
}

// As the "and" does in "in Europe and Asia", but not in "in Q3 and costs".
fn joins_names(tokens: [Token], joiner: Int) -> Bool {
  is_naming(tokens[joiner - 1]) and not is_period_word(tokens[joiner - 1])
}

// As in "…, while costs fell 3%".
pub fn turns_from_causes(item: [Token]) -> Bool {
  item[0].meaning is :contrast
    and item.any(is_naming)
    and item.all(token => token.meaning is not :contributed | :subtracted)
}
