// Reads the phrases that open a sentence, such as "In Europe," and "In summary,".
import ../reading/measure { is_noun }
import ../reading/qualifiers { qualifies_value }
import ../reading/tokens { Token, meaning_at }
import ./names { Name, is_forecast, name_of, share_phrase_in, share_phrase_size, words_of }

// They take up the first `size` words. A `name` starts a section apart. After "Excluding Acme," the
// sentence `is_left_out`, and "As a percentage of sales," gives it a `base`.
pub data Opening {
  size: Int = 0,
  name: Text? = none,
  is_left_out: Bool = false,
  base: Name? = none,
}

const stock_phrases = Set.of(
  """
    in summary, in short, in brief, in sum, in total, in all, in aggregate, in conclusion, in closing,
    in addition, in contrast, in comparison, in particular, in general, in fact, in turn,
    in other words, in the end, for example, for instance, for reference, for context, for comparison,
    for the group, for the company, at the same time, on balance, on the whole, on the other hand,
    by contrast, by comparison, to summarize, to summarise, to sum up, to recap, to conclude, all in all,
    all told, overall, altogether, also, again, still, first, second, third, therefore, thus, hence,
    moreover, furthermore, nevertheless, nonetheless, summary, conclusion, note, bottom line, key takeaway, key point, highlights
    """.split(',')
    .list()
    .map(phrase => Text(phrase.trim()))
)

// The words have had their periods taken out, so "In Q3," has left only its comma.
pub fn opening_of(words: [Token], text: Str) -> Opening {
  var opening = Opening { size: if meaning_at(words, 0) is :bullet { 1 } else { 0 } }
  loop {
    if words[opening.size..] is [first, second, ..]
        and is_conjunction(first)
        and is_place_word(second) {
      opening.size += 1
    }

    rest = words[opening.size..]
    label = label_size(rest)
    size = label else phrase_size(rest, text) else break
    opening.add(rest[..size], label is not none, text)
    opening.size += size + 1
  }

  // With no comma, as in "In Europe sales rose", there's no telling where the name ends.
  rest = words[opening.size..]
  if rest is [first, _, ..] and is_place_word(first) {
    if is_stock_phrase(rest[..2], text) {
      opening.size += 2
    } else {
      opening.name = words_of(rest, text)
    }
  }

  opening
}

fn Opening.add(edit self, phrase: [Token], is_label: Bool, text: Str) {
  if phrase.is_empty() or is_stock_phrase(phrase, text) { return }
  if share_phrase_in(phrase) is some(at) {
    @base = name_of(phrase[at + share_phrase_size..], text)
    @is_left_out = @is_left_out or @base is none or phrase.any(qualifies_value)
  } else if is_label
      or (is_place_word(phrase[0]) and not gives_context(phrase) and not is_on_basis(phrase)) {
    @name = words_of(phrase, text)
    @is_left_out = @is_left_out or phrase.any(is_forecast)
  } else if phrase.any(token => qualifies_value(token) or token.text == "tax")
      or phrase[0].text is "including" | "before" | "net" {
    @is_left_out = true
  } else if not gives_context(phrase) {
    if phrase.any(is_forecast) { @is_left_out = true } else { @name = words_of(phrase, text) }
  }
}

// As in "Europe: sales rose". In "Sales: $4m" and "Sales: up 5%", the label is the subject.
fn label_size(words: [Token]) -> Int? {
  at = try words.find_where(
    token => token.meaning is :colon | :was | :figure(_) or token.is_verb() or token.text == "-"
  )
  is_parted = words[at].meaning is :colon
    or (words[at].text == "-" and words.get(at - 1)?.span.end != words[at].span.start)
  next = words[at + 1..].first_where(token => token.meaning is not :filler)
  has_subject = next is not some(word) or (word.meaning is not :direction(_) | :figure(_))
  if is_parted and has_subject { at } else { none }
}

// The comma in "Selling, general and administrative costs" ends no opening.
fn phrase_size(words: [Token], text: Str) -> Int? {
  at = try words.find_where(token => token.meaning is :comma | :figure(_))
  phrase = words[..at]
  if words[at].is_figure() { return none }
  first = phrase.first() else return at
  is_opening = is_stock_phrase(phrase, text)
    or gives_context(phrase)
    or qualifies_value(first) and first.text is not "organic" | "underlying"
    or (phrase.all(token => token.meaning is not :was and not token.is_verb())
      and (is_place_word(first)
        or (at == 1 and first.text.ends_with("ly"))
        or first.text is "on" | "as" | "from" | "by" | "under" | "before" | "including" | "abroad"
          | "overseas" | "elsewhere" | "turning" | "regarding" | "looking" | "going" | "if"
          | "assuming"))
  if is_opening { at } else { none }
}

fn is_stock_phrase(phrase: [Token], text: Str) -> Bool {
  stock_phrases.has(phrase.map(token => token.text).join(" "))
    or stock_phrases.has(words_of(phrase, text))
}

// As in "At constant currency,".
fn is_on_basis(phrase: [Token]) -> Bool { phrase.any(token => token.meaning is :basis(:adjusted)) }

// As in "But in Europe,".
fn is_conjunction(token: Token) -> Bool {
  token.meaning is :contrast | :joiner | :partly or token.text is "also" | "similarly"
}

fn is_place_word(token: Token) -> Bool {
  token.text is "in" | "for" | "at" | "within" | "across" | "outside" | "among"
}

// As in "Despite the strike," "As noted," and "Happily,", but not "As for Asia," or "Regionally,".
fn gives_context(phrase: [Token]) -> Bool {
  (first, second) = (phrase[0], phrase.get(1)?.text else "")
  match first.meaning {
    :because | :offset | :contrast | :versus | :joiner => true
    :partly => phrase.size == 1 or meaning_at(phrase, 1) is :because
    :side_clause => second is not "for" | "to"
    _ if first.text.ends_with("ly") and phrase.size == 1 => not is_noun(first)
      and first.text is not "internationally" | "domestically" | "regionally" | "locally"
        | "nationally" | "italy" | "supply" | "assembly"
    else => first.text is "following" | "amid" | "given" | "unlike" or second is "line" | "spite"
  }
}
