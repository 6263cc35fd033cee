// Finds where a measure is the subject, and what it's said to come to. Each word around a value has
// to be one that's known to leave it as it is, since a wrong tie would put a true sentence in
// doubt.
import ../reading/clauses { Clause, is_break, is_pause }
import ../reading/figure { Figure }
import ../reading/measure { Measure, is_measure_word, measures_of }
import ../reading/moves { statement_of }
import ../reading/qualifiers { qualifies_value }
import ../reading/span { Span }
import ../reading/statement { Statement }
import ../reading/tokens { Token, meaning_at }
import ./names { Name, is_forecast, is_past, name_of, share_phrase_in, share_phrase_size }
import ./owners { is_whole_profit, opens_with_part }
import ./sentence { Sentence }
import ./subjects { owner_at }
import ./tails { Tail, tail_of }

// A forecast is `left_out` of the draft's values, but its own sentence may use it. One that's
// `qualified`, as by "per share", isn't the measure at all.
pub type Standing = value | left_out | qualified

// Its `span` runs from its subject to the last words that may be about it. A negative figure has a
// minus, unless it's a cost or a loss, which goes by its size. One that `is_share` ends as a
// percentage of something, as in "was 20% of sales". A name such as "tax as a percentage of sales"
// is also a `ratio` of two names. A profit or a margin that `is_of_part` has the whole's name, but
// isn't the whole's, as in "Cloud revenue was $9m and gross profit was $6m".
pub data Mention {
  name: Name,
  span: Span,
  period: Text,
  start: Figure?,
  end: Figure?,
  standing: Standing,
  is_share: Bool,
  is_of_part: Bool,
  has_measure_word: Bool,
  ratio: (Name, Name?)?,
}

// "Revenue rose 5%" has no value, and in "As a share of sales, tax was 5%" it isn't that of tax.
pub fn Mention.is_value(self, sentence: Sentence) -> Bool {
  @standing == :value
    and (@end is not none or @start is not none)
    and not @is_share
    and sentence.opening.base is none
}

// Its start or its end, if this is that figure.
pub fn Mention.level_at(self, figure: Figure) -> Figure? {
  [@start, @end].filter_map(level => level).first_where(level => level.span == figure.span)
}

// Whether a heading or a label with these words names its measure. "Europe grew 5%" gives none.
pub fn Mention.is_about(self, words: Str) -> Bool {
  is_measure = @end is not none or @has_measure_word
  is_measure and (@name.words == words or @ratio?.0.words == words)
}

// A clause's subject, and where the first of its direction words and figures is.
data Subject {
  clause: Clause,
  measure: Measure,
  name: Name,
  words: List<Token>,
  start: Int,
  move: Int,
  has_verb: Bool,
}

pub fn mentions_in(sentence: Sentence, text: Str) -> List<Mention> {
  if sentence.tokens.any(token => token.text == "respectively") { return [] }
  measures = measures_of(sentence.clauses, sentence.tokens, text)
  var subjects = List<Subject>()
  for index, clause in sentence.clauses {
    if subject_of(clause, measures[index], sentence, text) is some(subject) {
      subjects.push(subject)
    }
  }

  var mentions = List<Mention>(), follows_part = sentence.is_about_part
  for index, subject in subjects {
    limit = if index + 1 < subjects.size { subjects[index + 1].start } else { sentence.span.end }
    tail = tail_of(sentence, subject.clause, subject.move, limit)
    if not (subject.has_verb or tail.has_verb or is_note(subject, sentence)) { continue }
    mentions.push(mention_of(subject, tail, follows_part, sentence, text))
    follows_part = follows_part or opens_with_part(subject.words)
  }

  mentions
}

// "Revenue of $4m" needs no verb if it comes first, but "Acme booked revenue of $4m" has one.
fn is_note(subject: Subject, sentence: Sentence) -> Bool {
  sentence.words_in(sentence.body, subject.start).all(is_pause)
    and not subject.words[1..].any(
      word => is_past(word) or word.text is "had" | "has" | "have" | "saw" | "paid" | "made"
    )
}

fn mention_of(
  subject: Subject,
  tail: Tail,
  follows_part: Bool,
  sentence: Sentence,
  text: Str,
) -> Mention {
  statement = statement_of(subject.clause, subject.measure, sentence.tokens, text)
    else panic("it has a figure")
  span = Span { start: subject.start, end: tail.end }
  has_qualified_name = subject.words[1..].any(qualifies_value) or subject.words[0].text == "per"
  ratio = ratio_named(subject.words, text)
  Mention {
    name: subject.name,
    span,
    period: sentence.period_in(span),
    start: if sentence.has_other_start or statement.is_unsure_of_shared_scale() {
      none
    } else {
      statement.start.map(figure => as_value(figure, statement, subject.measure))
    },
    end: statement.end.map(figure => as_value(figure, statement, subject.measure)),
    standing: if tail.is_qualified or has_qualified_name {
      :qualified
    } else if sentence.leaves_out(subject.move)
        or subject.words.any(is_forecast)
        or tail.is_forecast {
      :left_out
    } else {
      :value
    },
    is_share: tail.is_share,
    is_of_part: is_whole_profit(ratio?.0.words else subject.name.words)
      and (follows_part
        or (subject.name.words.ends_with("margin") and owner_at(sentence, subject.move) == :other)),
    has_measure_word: subject.words.any(is_measure_word),
    ratio,
  }
}

fn ratio_named(words: [Token], text: Str) -> (Name, Name?)? {
  at = try share_phrase_in(words)
  last = try words[..at].find_last_where(word => word.meaning is not :comma)
  (try name_of(words[..=last], text), some(try name_of(words[at + share_phrase_size..], text)))
}

fn as_value(figure: Figure, statement: Statement, measure: Measure) -> Figure {
  goes_by_size = measure.is_cost or measure.may_be_cost or measure.is_loss or measure.names_loss
  is_negative = not goes_by_size and (statement.is_by_size or figure.sign == :minus)
  Figure { ..figure, sign: if is_negative { :minus } else { :unsigned } }
}

fn subject_of(clause: Clause, measure: Measure, sentence: Sentence, text: Str) -> Subject? {
  figures = [clause.start, clause.end].filter_map(level => level?.figure) + clause.changes
  if figures.is_empty() { return none }
  move =
    try (figures.map(figure => figure.span.start) + clause.words.map(word => word.span.start)).min()
  var start = max(sentence.tokens[clause.first].span.start, sentence.body)
  var lead = sentence.words_in(start, move)

  // As in "…, due to price, and gross profit was".
  if start > sentence.body
      and is_break(meaning_at(lead, 0))
      and lead.find_last_where(token => token.meaning is :joiner) is some(joiner)
      and meaning_at(lead, joiner - 1) is :comma {
    start = lead[joiner].span.start
    lead = lead[joiner..]
  }

  is_joined = lead.first()?.meaning is some(:comma | :joiner | :contrast | :semicolon)
  if start > sentence.body and not is_joined { return none }

  // As in "Demand was weak and revenue fell".
  while lead.find_where(is_value_verb) is some(link)
      and lead[link..].find_where(is_pause) is some(pause) {
    if lead[link + pause].meaning is :side_clause { return none }
    start = lead[link + pause].span.start
    lead = lead[link + pause..]
  }

  lead = lead[
    try lead.find_where(token => token.meaning is not :comma | :joiner | :contrast | :semicolon)..
  ]
  size = try name_size(lead)
  if size == 0 or is_cause(sentence.words_in(sentence.body, lead[0].span.start), lead[..size]) {
    return none
  }

  has_verb = not clause.words.is_empty() or lead[size..].any(token => token.meaning is :was | :to)
  Subject {
    clause,
    measure,
    name: try name_of(lead[..size], text),
    words: lead[..size],
    start,
    move,
    has_verb,
  }
}

// The verb after a measure's name, as in "Revenue was" and "Tax represented".
fn is_value_verb(token: Token) -> Bool {
  token.meaning is :was or token.text is "represented" | "represents"
}

// Leaves off "was a loss of" and "came in at". It's none for "is expected to be".
fn name_size(lead: [Token]) -> Int? {
  var size = lead.size
  if lead.find_where(is_value_verb) is some(link) {
    odd = lead[link + 1..].filter(
      token => not is_idle(token) and token.meaning is not :loss | :profit
    )
    is_described = odd is [word] and not is_forecast(word) and lead[size - 1].text == "at"
    if not odd.is_empty() and not is_described { return none }
    size = link
  } else if lead is [.., _, verb, last] and last.meaning is :to | :from and is_past(verb) {
    size -= 2
  }

  while size > 0
      and (is_idle(lead[size - 1]) and lead[size - 1].text != "net"
        or (lead[size - 1].text == "in" and lead.get(size - 2)?.text == "came")) {
    size -= 1
  }

  size
}

fn is_idle(token: Token) -> Bool {
  token.meaning is :filler | :to | :of | :comma | :colon
    or token.text is "which" | "has" | "have" | "had" | "also" | "again" | "now" | "then" | "still"
      | "came" | "stood" | "stands" | "remained" | "ended" | "finished" | "held" | "actually"
      | "ultimately" | "broadly" | "virtually" | "therefore"
}

// After "due to", only a plain new statement such as ", and gross profit was" is no cause.
fn is_cause(before: [Token], name: [Token]) -> Bool {
  last =
    before.last_where(token => is_break(token.meaning) or token.meaning is :colon) else return false
  is_new = before is [.., comma, joiner]
    and comma.meaning is :comma
    and joiner.meaning is :joiner
    and is_measure_word(name[name.size - 1])
  last.meaning is not :contrast | :semicolon and not is_new
}
