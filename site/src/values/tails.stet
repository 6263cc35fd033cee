// Reads what's said after a subject, to see whether its figures are the measure's own.
import ../reading/clauses { Clause, is_break }
import ../reading/plans { is_plan_or_estimate }
import ../reading/qualifiers { qualifies_value }
import ../reading/tokens { Token, meaning_at }
import ./margins { is_margin_word }
import ./names { is_comparing, is_forecast }
import ./operands { leads_to_base }
import ./sentence { Sentence }

// It runs up to `end`. It `has_verb` if one follows its figure, as in "of $4.6m was a record".
pub data Tail {
  end: Int,
  is_qualified: Bool = false,
  is_forecast: Bool = false,
  is_share: Bool = false,
  has_verb: Bool = false,
}

// What the words are about. Those that are `attached` to a value, as in "$2m in Europe", may narrow
// it. Those that are `loose`, after a comma, only do if they're qualifiers. Those after some other
// figure, as in "or $0.50 per share", are `elsewhere`.
type Bearing = attached | loose | elsewhere

pub fn tail_of(sentence: Sentence, clause: Clause, start: Int, limit: Int) -> Tail {
  words = sentence.words_in(start, limit)
  levels = [clause.start, clause.end].filter_map(level => level?.figure.span.start)
  moves =
    clause.changes.map(change => change.span.start) + clause.words.map(word => word.span.start)
  var tail = Tail { end: limit }, bearing = Bearing.attached
  for at, word in words {
    rest = words[at + 1..]
    if is_break(word.meaning) {
      changes_scope =
        word.text is "including" | "net" | "less" and not rest.any(later => later.is_figure())
      if changes_scope and bearing != :elsewhere { tail.is_qualified = true }
      tail.end = word.span.start
      break
    }

    if levels.has(word.span.start) or moves.has(word.span.start) {
      bearing = if levels.any(level => level >= word.span.start) { :attached } else { :loose }
      if is_share_at(words, at) { (tail.is_share, bearing) = (true, :loose) }
    } else if word.is_figure() {
      // As in "was $4m to $5m".
      if bearing == :attached and meaning_at(words, at - 1) is :to { tail.is_qualified = true }
      bearing = if is_share_at(words, at) { :loose } else { :elsewhere }
    } else if word.meaning is :comma or word.text == ")" {
      bearing = :loose
    } else if bearing != :elsewhere and qualifies_in_tail(word, rest) {
      tail.is_qualified = true
    } else if bearing == :attached and not is_plain(word, rest) {
      bearing = :loose
      tail.end_attachment(word, rest)
    }
  }

  tail
}

// The first word that isn't just joining figures says whether they were the measure's own.
fn Tail.end_attachment(edit self, word: Token, rest: [Token]) {
  if word.meaning is :was or is_verb_of_report(word) {
    @has_verb = true
    said = rest[..min(3, rest.size)]
    if said.any(is_forecast) and not said.any(is_comparing) and not is_verb_of_report(word) {
      @is_forecast = said.all(token => token.text != "as")
    }

    if word.meaning is :was and is_part(rest) { @is_qualified = true }
  } else if not (word.meaning is :versus | :joiner | :side_clause | :colon
      or word.text is "on" | "amid" | "following" | "given"
      or leads_to_margin(word, rest)) {
    // "Versus $4.5m expected" still has an end, but "was $12m in our forecast" doesn't.
    if not is_plan_or_estimate(word) { @is_qualified = true }
  }
}

// As in "for a margin of" and "at an operating margin of".
fn leads_to_margin(word: Token, rest: [Token]) -> Bool {
  next = rest.first_where(
    token => not (token.text is "a" | "an" or token.is_figure() or is_margin_word(token.text))
  )
  word.text == "margin"
    or (next?.text == "margin" and (word.text is "for" | "giving" or is_margin_word(word.text)))
}

// As in "was deferred" and "was from Acme", but not "was helped by" or "was in line with".
fn is_part(rest: [Token]) -> Bool {
  first = rest.first() else return false
  match first.meaning {
    :because => first.text == "attributable"
    :from => true
    :other => (first.text is "in" | "for" and rest.get(1)?.text != "line")
      or (first.text.ends_with("ed") and meaning_at(rest, 1) is not :by and not is_forecast(first))
    else => false
  }
}

fn is_verb_of_report(word: Token) -> Bool {
  word.text is "beat" | "exceeded" | "missed" | "met" | "set" | "marked" | "marks" | "represented"
    | "represents" | "compares"
}

// "After tax" qualifies a profit, but "after a strike" gives a reason.
fn qualifies_in_tail(word: Token, rest: [Token]) -> Bool {
  qualifies_value(word)
    or word.text == "before"
    or (word.text == "after" and meaning_at(rest, 0) is not :filler)
}

fn is_plain(word: Token, rest: [Token]) -> Bool {
  word.meaning is :to | :from | :by | :of | :also_called | :filler | :loss | :profit | :direction(_)
    or word.text is "(" | "overall" | "*"
    or (word.text == "in" and rest.first()?.text == "total" and meaning_at(rest, 1) is not :other)
}

fn is_share_at(words: [Token], at: Int) -> Bool {
  words[at].meaning is :figure(figure)
    and figure.unit == :percent
    and leads_to_base(words[at + 1..])
}
