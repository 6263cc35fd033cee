// Finds the amounts that a share's own sentence gives it.
import ../reading/clauses { is_break, is_pause }
import ../reading/figure { Figure }
import ../reading/measure { is_noun }
import ../reading/qualifiers { qualifies_value }
import ../reading/span { Span }
import ../reading/tokens { Token, meaning_at }
import ./margins { is_profit_or_margin, revenue_names }
import ./mentions { Mention }
import ./names { Name, is_forecast, is_past, name_of, share_phrase_in, share_phrase_size }
import ./owners { is_whole_profit, names_company }
import ./sentence { Sentence }
import ./subjects { owner_at }
import ./timing { periods_in, without_periods }

// An amount with a name. One that `is_base` follows "on", as in "on sales of $9m", and one that
// `follows_of` is as in "30% of sales of $9m". One `is_of_part` if its mention is.
pub data Named {
  name: Name,
  figure: Figure,
  period: Text,
  is_start: Bool,
  is_base: Bool = false,
  follows_of: Bool = false,
  is_of_part: Bool = false,
}

pub fn is_amount(figure: Figure) -> Bool { figure.unit is :money | :count }

// They're in the order of the sentence.
pub fn named_amounts(sentence: Sentence, mentions: [Mention], text: Str) -> List<Named> {
  var found = List<Named>()
  for at, word in sentence.words {
    :figure(figure) = word.meaning else continue
    if not is_amount(figure) { continue }
    if mentions.first_where(mention => mention.level_at(figure) is not none) is some(mention) {
      is_start = mention.start?.span == some(figure.span)
      level = mention.level_at(figure) else panic("it was just found")
      if mention.standing == :qualified { continue }
      found.push(Named {
        name: copy mention.name,
        figure: level,
        period: copy mention.period,
        is_start,
        is_of_part: mention.is_of_part,
      })
    } else if named_before(sentence, at, figure, text) is some(named) {
      found.push(named)
    }
  }

  found
}

// Leaves out the whole's profits and revenue, which are no use to a part's margin.
pub fn without_the_whole(amounts: [Named], sentence: Sentence) -> List<Named> {
  var kept = List<Named>(), is_whole = false
  for index, named in amounts {
    name = named.name.words
    follows_profit = index > 0 and is_profit_or_margin(amounts[index - 1].name.words)

    // A profit's base belongs to whoever the profit does.
    if not (follows_profit and (named.is_base or named.follows_of)) {
      has_whole_name = revenue_names.has(name)
        or (is_whole_profit(name) and not named.is_of_part and not sentence.is_about_part)
      is_whole = named.follows_of
        or (has_whole_name and owner_at(sentence, named.figure.span.start) == :whole)
    }

    if not is_whole and not names_company(name) { kept.push(named) }
  }

  kept
}

// As in "on revenue of $9m" and "We made a profit of $2m", but not "a fall in revenue of $1m".
fn named_before(sentence: Sentence, at: Int, figure: Figure, text: Str) -> Named? {
  words = sentence.words[..]
  if meaning_at(words, at - 1) is not :of or not stands_clear(words[at + 1..]) { return none }
  var first = at - 1
  while first > 0 and is_in_name(words, first - 1) { first -= 1 }
  cue = words.get(first - 1)?.text else ""
  if cue is "in" | "to" | "by" | "for" or is_break(meaning_at(words, first - 1)) and first > 0 {
    return none
  }

  span = Span {
    start: words.get(first - 1)?.span.start else sentence.span.start,
    end: words.get(at + 1)?.span.start else sentence.span.end,
  }

  Named {
    name: try name_of(words[first..at - 1], text),
    figure,
    period: sentence.period_in(span),
    is_start: sentence.is_compared(words[at - 1].span),
    is_base: cue == "on",
    follows_of: cue == "of",
  }
}

fn is_in_name(words: [Token], at: Int) -> Bool {
  word = words[at]
  if word.meaning is :of {
    return at > 0 and is_noun(words[at - 1]) and words[at - 1].text != "percentage"
  }

  word.text is "net" | "total" | "adjusted"
    or (is_noun(word)
      and not is_past(word)
      and word.text is not "on" | "in" | "for" | "made" | "saw" | "expect" | "expects")
}

// Whether nothing after a figure narrows it, as "in Europe" and ", excluding Acme" do.
pub fn stands_clear(after: [Token]) -> Bool {
  next = after.first() else return true
  said = after.first_where(word => word.meaning is not :comma and word.text != "(") else next
  not qualifies_value(said)
    and not after[..min(4, after.size)].any(word => word.text == "basis")
    and (is_pause(next)
      or next.meaning is :versus | :also_called | :was | :direction(_)
      or (next.meaning is :from and meaning_at(after, 1) is :figure(_))
      or next.text is "(" | ")" | "on" | "for" and after.get(1)?.text is some("a" | "an")
      or next.text is "(" | ")" | "on")
}

// What a percentage is said to be of. It has a `period` of its own in "of last year's sales".
pub data Base { name: Name, period: Text? = none }

// Whether "of" or "as a percentage of" comes next.
pub fn leads_to_base(after: [Token]) -> Bool {
  meaning_at(after, 0) is :of or share_phrase_in(after) == some(0)
}

// It's none for "of the increase", "of budget" and "of sales, excluding Acme".
pub fn base_in(after: [Token], text: Str) -> Base? {
  if not leads_to_base(after) { return none }
  rest = after[if after[0].meaning is :of { 1 } else { share_phrase_size }..]
  var size = 0
  while size < rest.size and not ends_base(rest, size) { size += 1 }
  phrase = rest[..size]
  next = rest[size..].first_where(word => word.meaning is not :comma and word.text != "(")
  if phrase.any(word => is_forecast(word) or qualifies_value(word) or word.meaning is :direction(_))
      or (next is some(word) and qualifies_value(word)) {
    return none
  }

  periods = periods_in(phrase, text)
  Base {
    name: try name_of(without_periods(phrase, periods), text),
    period: periods.first()?.wording,
  }
}

fn ends_base(words: [Token], at: Int) -> Bool {
  match words[at].meaning {
    :figure(_) | :versus | :was | :also_called => true
    :to | :from | :of | :by => meaning_at(words, at + 1) is :figure(_)
    :direction(wording) => wording.form != :noun and at > 0
    else => is_pause(words[at]) or words[at].text is "(" | ")" | "on"
  }
}
