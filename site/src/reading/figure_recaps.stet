// Reads a recap that has a figure of its own, as "The increase of $0.9m was…" has.
import ./closings { is_degree_word }
import ./figure { Figure }
import ./periods { is_period_word }
import ./qualifiers { qualifies_move }
import ./reasons { introduces_causes }
import ./recap { Recap, is_article, is_lead_in, is_offset, is_recap_verb, recap_from }
import ./tokens { Token, meaning_at }
import ./vocabulary { Wording }

// Its figures are taken out, and the rest is read as any other recap is. Words that qualify a
// figure, such as "at constant currency", are then a name that no statement has.
pub fn figure_recap_in(sentence: [Token]) -> Recap? {
  is_restated = restates(sentence)
  words: List<Token> = if is_restated {
    [sentence[0]] + sentence[if sentence[2].text is "a" | "an" { 3 } else { 2 }..]
  } else {
    copy sentence
  }

  next = opening_end(words)
  (opening, figures) = try without_figures(words[..next])
  rest = words[next..]
  verb = rest[..causes_start(rest)]
  if verb.any(qualifies_move) or (not is_restated and not is_plain_verb(verb)) { return none }
  recap = try recap_from(opening, if is_restated { [] } else { verb })
  if (try recap.word).wording.form == :noun { Recap { ..recap, figures } } else { none }
}

// As in "This represents an increase" and "That was a 12% rise".
pub fn restates(sentence: [Token]) -> Bool {
  [pronoun, verb, _, ..] = sentence else return false
  pronoun.text is "this" | "that"
    and verb.text is "represents" | "represented" | "is" | "was" | "marks" | "marked"
    and (verb.text != "marked" or is_article(sentence[2]))
}

fn opening_end(words: [Token]) -> Int {
  for at, token in words {
    is_ending = match token.text {
      // These may be part of a name, or qualify the figure.
      "attributable" => not words[at..].any(is_recap_verb)
      "including" => meaning_at(words, at + 1) is :figure(_)
      "which" | "as" | "despite" => meaning_at(words, at - 1) is :comma
      else => is_recap_verb(token)
        or introduces_causes(token)
        or is_offset(token)
        or token.meaning is :contrast | :semicolon | :colon
    }

    if is_ending { return at }
  }

  words.size
}

// It's none unless they give the size of the move, as in "of $0.9m, or 22%," and "The 22% rise".
fn without_figures(opening: [Token]) -> (List<Token>, List<Figure>)? {
  noun = try opening.find_where(token => token.meaning is :direction(Wording { form: :noun, .. }))
  var kept = List<Token>(), figures = List<Figure>()
  for at, token in opening {
    :figure(figure) = token.meaning else {
      if token.meaning is not :comma and token.text != ")" { kept.push(token) }
      continue
    }

    link = try kept.last()
    if figures is [first] {
      is_other_kind = (first.unit == :percent) != (figure.unit == :percent)
      if not is_other_kind or not (link.text == "(" or link.meaning is :also_called) { return none }
      _ = kept.pop()
    } else if figures.is_empty() and at > noun and link.meaning is :of {
      _ = kept.pop()
    } else if not figures.is_empty()
        or at > noun
        or not kept.all(word => is_article(word) or is_degree_word(word)) {
      return none
    }

    figures.push(figure)
  }

  if figures.is_empty() { none } else { (kept, figures) }
}

// "Was from price" gives a cause, but "was from $4.1m" gives a start.
fn causes_start(rest: [Token]) -> Int {
  for at, token in rest {
    if introduces_causes(token)
        or (token.meaning is :from and meaning_at(rest, at + 1) is not :figure(_)) {
      return at
    }
  }

  rest.size
}

// Whether it says nothing more of the move, as "was in Europe" and "was offset by" do.
fn is_plain_verb(verb: [Token]) -> Bool {
  is_placed = verb.get(1) is some(next) and (is_lead_in(next) or next.text is "before" | "after")
  not is_placed
    and not verb.any(
      token => token.is_figure() or token.is_verb() or is_offset(token) or is_period_word(token)
    )
}
