// Finds the sentences that are recaps. joining.stet says which statement each is about.
import ./figure_recaps { figure_recap_in, restates }
import ./reasons { introduces_causes }
import ./recap { Recap, is_article, is_offset, is_recap_verb, recap_from }
import ./sentence_ends { sentences_of }
import ./span { Span }
import ./tokens { Token, meaning_at }

// A recap, with where its sentence is and the sentence `before` that.
pub data PlacedRecap { recap: Recap, span: Span, before: List<Token> }

pub fn recaps_in(tokens: [Token]) -> List<PlacedRecap> {
  // Most passages are one sentence, and needn't be copied to find that out.
  if not tokens.any(token => token.meaning is :stop) { return [] }

  sentences = sentences_of(tokens)
  var recaps = List<PlacedRecap>(), is_in_list = false
  for index in 1..sentences.size {
    (before, sentence) = (sentences[index - 1], sentences[index])
    is_in_list = is_in_list or before[before.size - 1].meaning is :colon
    if is_item(sentence, is_in_list) and not restates(sentence) { continue }
    recap = recap_in(sentence) else continue
    span = sentence[0].span.through(sentence[sentence.size - 1].span)
    recaps.push(PlacedRecap { recap, span, before })
  }

  recaps
}

// "Growth in Asia, driven by new stores, added $3m" is one of the statement's own causes.
fn is_item(sentence: [Token], is_in_list: Bool) -> Bool {
  gives_share = is_in_list or sentence.any(token => token.meaning is :contributed | :subtracted)
  sentence[0].meaning is :bullet or (gives_share and not sentence.any(is_recap_verb))
}

// In "The increase in net loss attributable to Acme was due to…", the causes only begin at "due".
pub fn keep_names_whole(edit tokens: List<Token>, recaps: [PlacedRecap]) {
  for placed in recaps {
    for word in placed.recap.name.filter(word => word.meaning is :because) {
      tokens[tokens.partition_point(token => token.span.start < word.span.start)].meaning = :other
    }
  }
}

pub fn recap_in(sentence: [Token]) -> Recap? {
  if figure_recap_in(sentence) is some(recap) { return recap }
  (opening, verb) = try parts_of(sentence)
  recap_from(opening, verb)
}

// The opening, and the words such as "was mainly" that lead from it to the cue. A sentence has none
// if a figure comes before its causes, or if it only gives an offset.
fn parts_of(sentence: [Token]) -> (List<Token>, List<Token>)? {
  head = sentence[..sentence.find_where(token => token.is_figure()) else sentence.size]

  // In "costs attributable to rent were due to", the first cue is part of the name.
  link = head.find_where(is_recap_verb)
  first = second_link(head) else link else 0
  cue = first + try head[first..].find_where(
    token => introduces_causes(token)
      or is_offset(token)
      or (token.meaning is :from and link is not none)
  )

  // The first word of "The improved margin" is no verb.
  after_adjective = min(if is_article(head[0]) { 2 } else { 1 }, cue)
  if is_offset(head[cue]) or head[after_adjective..cue].any(token => token.is_verb()) {
    return none
  }

  (up_to_side_clause(head[..link else cue]), head[(link else cue)..cue])
}

// "The increase was offset by savings and was due to…" gives more than an offset.
fn second_link(head: [Token]) -> Int? {
  offset = try head.find_where(is_offset)
  if head[..offset].any(introduces_causes) { return none }
  joiner = offset + try head[offset..].find_last_where(token => token.meaning is :joiner)
  if meaning_at(head, joiner + 1) is :was { joiner + 1 } else { none }
}

// As in "The increase, despite FX,". One that's ", net of fees," or ", excluding FX," is another
// thing's increase, so those stay.
fn up_to_side_clause(opening: [Token]) -> List<Token> {
  for at in 1..opening.size {
    opens_one = opening[at].meaning is :side_clause | :contrast or opening[at].text == "despite"
    if opens_one and opening[at].text != "excluding" and opening[at - 1].meaning is :comma {
      return opening[..at - 1]
    }
  }

  opening
}
