// Cuts a draft into passages. A passage is a sentence, with any sentences or bullets after it that
// go on about its move, so it can be read with nothing around it.
import ./cause { is_naming }
import ./causes { announced_in }
import ./recaps { recap_in }
import ./sentence_ends { may_be_cut_short, sentences_of }
import ./span { Span }
import ./statements { Passage }
import ./tokens { Token, meaning_at, tokens_of }

// One that may be cut short keeps its period or line break, so that its list can be left open.
pub fn passages_of(text: Str) -> List<Span> {
  var passages = List<List<Token>>()
  for sentence in sentences_of(tokens_of(text)) {
    if passages.last() is some(passage) and gives_causes(passage, sentence, text) {
      passages[passages.size - 1].extend(sentence)
    } else {
      passages.push(sentence)
    }
  }

  var spans = List<Span>()
  for index, tokens in passages {
    last = tokens[tokens.size - 1]
    var span = tokens[0].span.through(last.span)
    if passages.get(index + 1) is some(next) and may_be_cut_short(last, next, text) {
      span.end = next[0].span.start
    }

    spans.push(span)
  }

  spans
}

fn gives_causes(passage: [Token], sentence: [Token], text: Str) -> Bool {
  if not passage.any(token => token.is_figure()) { return false }
  last = passage[passage.size - 1]
  line_breaks = text[last.span.end..sentence[0].span.start].bytes.count(byte => byte == '\n')
  has_bullets = passage[1..].any(token => token.meaning is :bullet)
  if sentence[0].meaning is :bullet {
    return passage[0].meaning is not :bullet
      and (has_bullets or last.meaning is :colon or announced_in(passage) is not none)
  }

  // A list isn't whole without its offsets, even if they have a paragraph of their own.
  if refers_back(sentence) and only_offsets(sentence) { return true }
  if line_breaks > 1 or (line_breaks == 1 and has_bullets) { return false }
  is_in_plain_list = passage[0].span.through(sentence[0].span).text_in(text).contains(":\n")
  is_in_plain_list
    or has_bullets
    or refers_back(sentence)
    or is_contribution(sentence)
    or lends_its_word(passage, sentence, text)
}

// "The sharp increase came from…" only joins a statement that its word is held to.
fn lends_its_word(passage: [Token], sentence: [Token], text: Str) -> Bool {
  word = recap_in(sentence)?.word else return false
  joined = passage[0].span.through(sentence[sentence.size - 1].span)
  Passage(text[joined.start..joined.end])
    .statements()
    .any(
      statement => joined.start + statement.span.start < sentence[0].span.start
        and statement.words.any(own => own.span.moved(joined.start) == word.span)
    )
}

// As in "The increase was driven by…" and "This was partly offset by…".
fn refers_back(sentence: [Token]) -> Bool {
  cue = sentence.find_where(token => token.meaning is :because | :offset) else return false
  (sentence[0].text is "this" | "that" | "these" | "it"
      or meaning_at(sentence, 1) is :direction(_)
      or sentence[0].text == "growth")
    and sentence[..cue].all(token => not token.is_figure() and not token.is_verb())
}

// "The increase was offset by…" names nothing new, as "The increase in costs was offset by…" does.
fn only_offsets(sentence: [Token]) -> Bool {
  cue = sentence.find_where(token => token.meaning is :offset) else return false
  not sentence[..cue].any(is_naming)
}

// As in "Pricing added $0.3m".
fn is_contribution(sentence: [Token]) -> Bool {
  sentence.any(token => token.meaning is :contributed | :subtracted)
    and not sentence.any(token => token.is_verb())
}
