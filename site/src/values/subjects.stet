// Finds whose a figure is, by looking back through its sentence for the subject, a phrase at a
// time.
import ../reading/clauses { is_pause }
import ../reading/measure { singular }
import ../reading/periods { is_period_word }
import ../reading/tokens { Token, meaning_at }
import ./margins { is_profit, is_profit_or_margin }
import ./names { share_phrase_in, share_phrase_size }
import ./owners {
  is_kind, is_revenue, is_verb_at, is_whole_profit, may_name_part, name_end, opens_with_part,
}
import ./sentence { Sentence, position_of }

// With "This" as its subject, a sentence is about whatever the `earlier` one was.
pub type Owner = whole | other | earlier

// The words from `first` up to `next`, between two pauses. The figure is in the one that `is_own`.
data Phrase { words: [Token], first: Int, next: Int, is_own: Bool }

// At the sentence's end, it's the last subject that the sentence has.
pub fn owner_at(sentence: Sentence, byte: Int) -> Owner {
  words = simplified(sentence.words_in(sentence.body, sentence.span.end))
  at = position_of(words, byte)
  var next = at + (words[at..].find_where(is_pause) else words.size - at)
  loop {
    first = words[..next].find_last_where(is_pause).map(pause => pause + 1) else 0
    phrase = Phrase { words, first, next, is_own: first <= at < next }
    if phrase.owner() is some(owner) and not phrase.is_only_a_reason(owner) { return owner }
    if first == 0 { return :other }
    next = first - 1
  }
}

// "After tax" and "as a share of sales" don't begin a phrase, or name a part. An opening "That" is
// "This", and a new clause begins after "we think".
fn simplified(words: [Token]) -> List<Token> {
  var kept = List<Token>(), is_qualifying = false
  for at, word in words {
    if word.meaning is :was | :direction(_) | :figure(_) or word.text is "in" | "for" {
      is_qualifying = false
    }

    qualifies_profit = word.text is "before" | "after" | "attributable"
      and at > 0
      and is_profit(singular(words[at - 1].text))
    if qualifies_profit
        or share_phrase_in(words[at..min(at + share_phrase_size, words.size)]) is not none {
      is_qualifying = true
    }

    if at == 0 and word.text == "that" {
      kept.push(Token { ..word, meaning: :other, text: "this" })
    } else if word.text is "think" | "believe" | "understand" | "estimate" {
      kept.push(Token { ..word, meaning: :semicolon })
    } else if not is_qualifying {
      kept.push(word)
    }
  }

  kept
}

// It's none if the phrase goes on from an earlier subject, as "and a profit of $2m" does.
fn Phrase.owner(self) -> Owner? {
  verbs = List.filled_by(@next - @first, index => @first + index).filter(at => @has_verb_at(at))
  end = min(name_end(@words, @first), verbs.first() else @next)
  name = @words[@first..end]

  if verbs.any(at => at > end and @has_subject_before(at)) { return :other }
  if name.any(word => word.text == "we") { return :whole }
  if name is [only] and only.text == "this" {
    return if @first == 0 { some(:earlier) } else { none }
  }

  last = name.find_last_where(may_name_part) else return @unnamed_owner(name)

  words = name[..=last]
    .filter(word => not is_period_word(word))
    .map(word => singular(word.text))
    .join(" ")
  has_verb = verbs.any(at => not @words[at].text.ends_with("ing"))
  if name.filter(may_name_part).all(is_revenue) or is_whole_profit(words) {
    return if has_verb or @first == 0 { some(:whole) } else { none }
  }

  // A name with no verb may be a cause, as in "due to price and volume", or a cost that's listed.
  is_subject = if @has_figure() {
    opens_with_part(name) or is_profit_or_margin(words)
  } else {
    @starts_clause()
  }

  if is_subject or @is_own or not verbs.is_empty() { some(:other) } else { none }
}

// Whether a later verb has its own, as in "We hear peers have" and "The unit that we bought has
// a".
fn Phrase.has_subject_before(self, verb: Int) -> Bool {
  before = @words[verb - 1]
  if not @has_verb_at(verb - 1) { return is_other_name(before) }
  is_helper = before.text is "has" | "have" | "had" or before.text.ends_with("ly")
  not is_helper and @word_at(verb + 1) is "a" | "an"
}

// For a phrase whose name is at most "the company".
fn Phrase.unnamed_owner(self, name: [Token]) -> Owner? {
  if name.find_where(word => word.text is "company" | "group") is some(at) {
    return if @word_at(@first + at - 1) is "a" | "an" | "that" { :other } else { :whole }
  }

  if @first == 0 {
    return if @is_own { :whole } else { :other }
  }

  // What looks like a verb may begin a name, as in ", and managed services, our newest unit, had".
  if not @is_own and @starts_clause() and is_other_name(@words[@next - 1]) { return :other }

  // As in "led by Retail, which had".
  is_relative = @word_at(@first - 1) is "which" | "that"
  before = @words[..@first - 1].last_where(word => word.meaning is not :comma)
  if is_relative and before is some(word) and is_other_name(word) { some(:other) } else { none }
}

// In "Retail grew as we cut prices, with a margin of", the subject is still Retail. But a part
// that's given a figure there may have the margin too.
fn Phrase.is_only_a_reason(self, owner: Owner) -> Bool {
  not @is_own
    and @word_at(@first - 1) is "as" | "when" | "after" | "because"
    and (owner == :whole or not @has_figure())
}

fn Phrase.has_figure(self) -> Bool { @words[@first..@next].any(word => word.is_figure()) }

fn Phrase.word_at(self, at: Int) -> Text { @words.get(at)?.text else "" }

fn Phrase.starts_clause(self) -> Bool {
  link = meaning_at(@words, @first - 1)
  link is :stop | :semicolon | :contrast
    or (link is :joiner and meaning_at(@words, @first - 2) is :comma)
}

// A verb that the page doesn't know is found by its place, as in "we earn", "enjoys a" and "which
// equates to".
fn Phrase.has_verb_at(self, at: Int) -> Bool {
  (word, before, after) = (@words[at], @word_at(at - 1), @word_at(at + 1))
  may_lead_on = before is "this" | "that" | "which" or word.text.ends_with("ing")
  is_placed = before == "we"
    or (after is "a" | "an" and (at > @first or word.text.ends_with("s")))
    or (may_lead_on and after is "a" | "an" | "to" | "in" | "into")
  is_verb_at(@words, at) or (is_placed and may_name_part(word) and not word.is_figure())
}

fn is_other_name(word: Token) -> Bool {
  word.meaning is :other
    and may_name_part(word)
    and not is_revenue(word)
    and not is_kind(singular(word.text))
}
