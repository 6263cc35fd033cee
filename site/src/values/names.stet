// The name of a measure, and the words that keep a value from being tied to others.
import ../reading/clauses { is_break }
import ../reading/measure { words_in }
import ../reading/plans { is_plan_or_estimate }
import ../reading/tokens { Token, meaning_at }

// Two names are the same if their `words` are. The `label` is as it was written.
pub data Name { words: Text, label: Text }

// It's none for "it", "we sold" and "a charge", which name no one measure.
pub fn name_of(tokens: [Token], text: Str) -> Name? {
  article = share_phrase_in(tokens).map(at => at + 1)
  for at, token in tokens {
    is_vague = token.text is "a" | "an" | "it" | "this" | "that" | "these" | "those" | "we" | "they"
      | "there" | "which" | "who" | "each" | "another" | "both" | "one"
    if (is_vague and article != at) or token.is_figure() or is_break(token.meaning) { return none }
  }

  words = words_of(tokens, text)
  if words is "" | "equal" | "equivalent" { return none }
  first = try tokens.first_where(token => token.text is not "the" | "our" | "*" | "#")
  Name { words, label: first.span.through(tokens[tokens.size - 1].span).text_in(text) }
}

pub fn words_of(tokens: [Token], text: Str) -> Text {
  tokens
    .filter(token => token.text is not "the" | "our" | "total" and token.meaning is not :bullet)
    .flat_map(token => words_in(token, text))
    .join(" ")
}

pub const share_phrase_size = 4

// Where "as a percentage of" begins.
pub fn share_phrase_in(tokens: [Token]) -> Int? {
  for at in 0..=tokens.size - share_phrase_size {
    if tokens[at].text == "as"
        and tokens[at + 1].text == "a"
        and tokens[at + 2].text is "percentage" | "percent" | "%" | "share" | "proportion"
        and meaning_at(tokens, at + 3) is :of {
      return at
    }
  }

  none
}

pub fn is_forecast(token: Token) -> Bool {
  is_plan_or_estimate(token)
    or token.text is "will" | "would" | "should" | "could" | "may" | "might" | "if" | "assuming"
      | "expect" | "expects" | "anticipate" | "anticipates" | "aim" | "aims" | "hope" | "likely"
      | "targeting" | "forecasting" | "next" | "looking" | "going"
}

// A verb that the page doesn't know, as in "cratered to".
pub fn is_past(token: Token) -> Bool { token.text.ends_with("ed") and not is_forecast(token) }

// As in "against budget", "ahead of plan" and "beat guidance".
pub fn is_comparing(token: Token) -> Bool {
  token.meaning is :versus | :from
    or token.text is "above" | "below" | "ahead" | "behind" | "beat" | "beating" | "missed"
      | "missing" | "exceeded" | "exceeding" | "line" | "short" | "relative"
}
