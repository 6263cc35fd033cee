// Sees how a draft is laid out: its paragraphs, bullets, headings and lists of causes.
import ../reading/causes { announced_in }
import ../reading/measure { outside_brackets }
import ../reading/sentence_ends { ends_line_unclosed, sentences_of }
import ../reading/tokens { Token, meaning_at, tokens_of }
import ./mentions { Mention, mentions_in }
import ./names { words_of }
import ./sentence { Sentence, position_of, sentences_in }

// A sentence in its place. It has an `indent` if it begins a bullet, and a `title` if it's a line
// with no figure and no period. A title is a heading, or in a bullet names those under it.
pub data Line {
  sentence: Sentence,
  mentions: List<Mention>,
  starts_paragraph: Bool = false,
  indent: Int? = none,
  title: Text? = none,
  is_heading: Bool = false,
  is_cause: Bool = false,
}

pub fn lines_of(text: Str) -> List<Line> {
  tokens = tokens_of(text)
  sentences = sentences_of(tokens)
  var lines = List<Line>(), list = Listing.closed, is_in_bullets = false
  for index, own in sentences {
    before: [Token] = if index == 0 { [] } else { sentences[index - 1] }
    gap = text[(before.last()?.span.end else 0)..own[0].span.start]
    line_breaks = gap.bytes.count(byte => byte == '\n')
    is_bullet = own[0].meaning is :bullet

    // Bullets belong to the paragraph that leads into them, even across a blank line.
    goes_on = is_bullet and (is_in_bullets or before.last()?.meaning is some(:colon))
    starts_paragraph = line_breaks > 1 and not goes_on
    if starts_paragraph or (line_breaks > 0 and is_in_bullets and not is_bullet) { list = :closed }
    if list == :announced and is_bullet { list = :open }
    if line_breaks > 0 or index == 0 { is_in_bullets = is_bullet }

    first = lines.size
    for sentence in sentences_in(own, text) {
      lines.push(Line { mentions: mentions_in(sentence, text), sentence, is_cause: list == :open })
    }

    edit line = lines[first]
    line.starts_paragraph = starts_paragraph
    if is_bullet { line.indent = gap.cut_last('\n').1?.size else gap.size }
    after = tokens[position_of(tokens, own[own.size - 1].span.end)..]
    is_set_off =
      ends_line_unclosed(own, after, text) or (not is_bullet and is_capitalized(own, text))
    if (index == 0 or line_breaks > 0) and is_set_off and list != :open and is_title(own, line) {
      is_numbered =
        own[0].text[0].is_digit() and meaning_at(sentences.get(index + 1) else [], 0) is not :bullet
      line.title = words_of(own, text)
      line.is_heading = not is_bullet or is_numbered
    }

    if list != :open { list = listing_after(own) }
  }

  lines
}

// Whether the lines that follow are causes or parts. If they're only `announced`, as by "driven by
// three items.", they have to be bullets.
type Listing = closed | announced | open

fn listing_after(sentence: [Token]) -> Listing {
  has_cue = sentence.any(token => token.meaning is :because)
  if sentence[sentence.size - 1].meaning is :colon and (has_cue or has_amount(sentence)) {
    :open
  } else if has_cue and announced_in(sentence) is not none {
    :announced
  } else {
    :closed
  }
}

// "Top 10 customers" is one, but not "The main items were:".
fn is_title(sentence: [Token], line: Line) -> Bool {
  leads_in = sentence[sentence.size - 1].meaning is :colon
    and sentence.any(
      token => token.meaning is :was | :because | :including | :comprising or token.is_verb()
    )
  words = outside_brackets(sentence)
  gives_count = words.any(token => token.is_figure()) and not line.mentions.is_empty()
  not leads_in and not gives_count and not has_amount(words)
}

// "North America." is a heading even with a period, but the "St." in "St. Louis" isn't.
fn is_capitalized(sentence: [Token], text: Str) -> Bool {
  sentence.all(token => text[token.span.start] is 'A'..='Z')
    and sentence[sentence.size - 1].text.size > 3
}

fn has_amount(tokens: [Token]) -> Bool {
  tokens.any(token => token.meaning is :figure(figure) and figure.unit != :count)
}
