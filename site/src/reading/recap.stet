// Reads a recap: a sentence that names a move again to give its causes, as "The increase was due
// to…" does.
import ./clauses { Word }
import ./closings { is_degree_word }
import ./figure { Figure }
import ./measure { is_measure_word, is_noun }
import ./periods { begins_with_period, is_period_word, is_within_period }
import ./tokens { Token, meaning_at }
import ./vocabulary { Wording }

// "The change" has no word to check. The `name` is empty unless it names a thing, as "The increase
// in costs" does. One that `is_vague` may be about another move of that thing, as "The increase
// from last quarter" may. Its `figures` give the size of the move.
pub data Recap { word: Word?, name: List<Token>, is_vague: Bool, figures: List<Figure> = [] }

// In "The increase was mainly due to…", "The increase" is the `opening` and "was mainly" the
// `verb`.
pub fn recap_from(opening: [Token], verb: [Token]) -> Recap? {
  has_article = opening.first() is some(first) and is_article(first)
  words = opening[if has_article { 1 } else { 0 }..]
  at = move_in(words) else return wordless_recap(opening)
  if words[..at].any(token => token.meaning is :comma) { return none }
  :direction(wording) = words[at].meaning else panic("it's a direction word")
  phrases = phrases_of(without_degree(words[..at])) + phrases_of(words[at + 1..])
  name = name_among(phrases)

  // Notes leave out the article, as in "Increase due to price".
  is_definite = if has_article {
    opening[0].text is "the" | "this" | "that" | "these"
  } else {
    name.is_empty() and words[at].text != "growth"
  }

  Recap {
    word: if wording.opposite == "" { none } else { Word { span: words[at].span, wording } },
    name,
    is_vague: (not is_definite and (has_article or name.is_empty()))
      or may_not_have_happened(verb, is_definite)
      or phrases.any(is_comparison)
      or words.any(is_period_word),
  }
}

// As in "The increase is expected to come from…" and "Revenue growth was held back due to…".
fn may_not_have_happened(verb: [Token], is_definite: Bool) -> Bool {
  verb.any(
    token => token.meaning is :basis(:plan) | :loss
      or token.text is "anticipated" | "projected" | "will"
      or (not is_definite and is_noun(token) and token.text is not "be" | "been" | "can")
  )
}

pub fn is_article(token: Token) -> Bool {
  token.text is "the" | "this" | "that" | "these" | "our" | "a" | "an"
}

// The verb after a recap's opening, as in "The increase was" and "The increase reflects".
pub fn is_recap_verb(token: Token) -> Bool {
  token.meaning is :was
    or token.text is "has" | "have" | "had" | "can" | "reflects" | "reflected" | "resulted"
}

// "The increase, net of fees, was due to…" still gives causes.
pub fn is_offset(token: Token) -> Bool {
  token.meaning is :offset and token.text is not "despite" | "net" | "less" | "minus"
}

// The position of "increase", or of the first word in "higher costs".
fn move_in(words: [Token]) -> Int? {
  if words.find_where(token => token.meaning is :direction(Wording { form: :noun, .. }))
      is some(at) {
    return at
  }

  is_adjective = meaning_at(words, 0) is :direction(_)
    and words[0].text is not "above" | "below"
    and words[1..].any(is_noun)
  if is_adjective { 0 } else { none }
}

// As in "This surge in Asia" and "These costs".
fn wordless_recap(opening: [Token]) -> Recap? {
  name = if opening.find_where(token => token.text == "in") is some(at) {
    name_among(phrases_of(opening[at..]))
  } else {
    opening.filter(is_measure_word)
  }

  if name.is_empty() { none } else { Recap { word: none, name, is_vague: false } }
}

// "The sharp net increase" names nothing, but "The net sales increase" does.
fn without_degree(words: [Token]) -> List<Token> {
  words.filter(
    token => not is_degree_word(token)
      and token.text is not "overall" | "unexpected" | "continued" | "rapid" | "sudden" | "steady"
  )
}

// Each phrase but the first begins with a word such as "in" or "versus".
fn phrases_of(words: [Token]) -> List<List<Token>> {
  var phrases = List<List<Token>>()
  for at, token in words {
    is_parting = (is_lead_in(token)
        and token.meaning is not :of
        and not (token.text == "to"
          and (is_within_period(words, at) or words.get(at - 1)?.text == "relative")))
      or (token.text == "this" and begins_with_period(words[at..]))
    if is_parting or phrases.is_empty() { phrases.push([]) }
    phrases[phrases.size - 1].push(token)
  }

  phrases
}

pub fn is_lead_in(token: Token) -> Bool {
  token.meaning is :to | :from | :versus | :of
    or token.text is "in" | "for" | "on" | "over" | "since" | "during" | "within" | "across"
      | "relative"
}

// As in "in Q3", "from last year", "versus peers" and "from plan", but not "in annual fees".
fn is_comparison(phrase: [Token]) -> Bool {
  rest = phrase[if is_lead_in(phrase[0]) { 1 } else { 0 }..]
  phrase[0].meaning is :versus
    or phrase[0].text is "over" | "since" | "during" | "relative"
    or begins_with_period(rest)
    or (phrase[0].text != "in" and rest.last_where(is_noun)?.meaning is some(:basis(:plan)))
    or rest.last()?.text is some("annual" | "quarterly" | "monthly")
}

// The words that name a thing, without the "in" that leads to them or the "mainly" that follows.
fn name_among(phrases: [List<Token>]) -> List<Token> {
  name = phrases
    .filter(phrase => not is_comparison(phrase) and phrase.any(is_name_word))
    .flat_map(phrase => phrase.filter(token => token.meaning is not :basis(:year | :quarter)))
  last = name.find_last_where(token => token.meaning is not :partly | :comma) else return []
  name[if last > 0 and is_lead_in(name[0]) { 1 } else { 0 }..last + 1]
}

// "Growth internationally" names a thing, as "Growth abroad" does.
fn is_name_word(token: Token) -> Bool {
  is_adverb = token.meaning is :other and token.text.ends_with("ly")
  ((is_noun(token) or is_adverb)
      and token.text is not "itself" | "here" | "clearly" | "simply" | "likely" | "relatively")
    or is_lead_in(token)
    or token.meaning is :basis(:adjusted)
}
