// Finds the phrases that say when, and tells a value's own period from one that it's compared with.
import ../reading/clauses { Clause, is_break, is_pause }
import ../reading/measure { singular }
import ../reading/periods { is_period_word, is_within_period, may_qualify_period }
import ../reading/pieces { pieces_of }
import ../reading/span { Span }
import ../reading/tokens { Token, calendar_words, meaning_at }

// "In Q3" and "for the Q3" have the same `wording`. As a `comparison`, so have "a year ago" and
// "last year". One that `may_be_earlier` has a date or a word such as "prior".
pub data Period { span: Span, wording: Text, comparison: Text, lead: Lead, may_be_earlier: Bool }

// "In 2025" is `plain`, "from 2025" `compares`, and "over 2025" may do `either`.
pub type Lead = plain | compares | either

pub fn periods_in(tokens: [Token], text: Str) -> List<Period> {
  var periods = List<Period>(), done = 0
  for at in 0..tokens.size {
    if at < done or not names_time(tokens, at, text) { continue }
    var first = at, next = at + 1
    while first > done and qualifies_time(tokens[first - 1]) { first -= 1 }
    while first < at and tokens[first].meaning is :of { first += 1 }
    for later in at + 1..tokens.size {
      if names_time(tokens, later, text) or ends_time(tokens[later]) {
        next = later + 1
      } else if not qualifies_time(tokens[later]) and not is_within_period(tokens, later) {
        break
      }
    }

    if period_at(tokens, first, next, text) is some(period) { periods.push(period) }
    done = next
  }

  periods
}

pub fn without_periods(tokens: [Token], periods: [Period]) -> List<Token> {
  tokens.filter(token => not periods.any(period => period.span.has(token.span)))
}

// "Revenue may rise", "days sales outstanding" and "annual recurring revenue" name no time.
fn names_time(tokens: [Token], at: Int, text: Str) -> Bool {
  token = tokens[at]
  match token.text {
    "may" => text[token.span.start] == 'M'
    "day" | "days" => at > 0 and may_qualify_period(tokens[at - 1])
    "annual" | "quarterly" | "monthly" =>
      tokens.get(at + 1)?.text is not some("recurring" | "active" | "contract")
    "year's" | "quarter's" | "month's" => true
    else => is_period_word(token)
  }
}

fn qualifies_time(token: Token) -> Bool {
  if token.meaning is :filler | :figure(_) { return token.text == "the" }
  token.text == "recent" or ends_time(token) or (token.text != "-" and may_qualify_period(token))
}

fn ends_time(token: Token) -> Bool {
  token.text is "end" | "ended" | "ending" | "ago" | "earlier" | "date"
}

// It's none for words that only look like a period, as in "$4m a month" and "a record quarter".
fn period_at(tokens: [Token], first: Int, next: Int, text: Str) -> Period? {
  run = tokens[first..next]
  words = pieces_of(run[0].span.through(run[run.size - 1].span).text_in(text))
    .filter(piece => piece.kind != :mark and piece.text is not "the" | "of")
    .map(piece => piece.text.replace("'s", ""))
  lead_size = lead_in_size(tokens[..first])
  basis = run.filter_map(token => if token.meaning is :basis(named) { some(named) } else { none })
  stands_alone = not basis.is_empty() or words.any(word => word is "this" | "last" | "date" | "ytd")
  is_british = meaning_at(tokens, next) is :versus and tokens[next].text == ":"
  is_used = lead_size > 0
    or is_british
    or (meaning_at(tokens, first - 1) is not :of
      and (stands_alone or is_in_subject(tokens[..first])))
  if not is_used { return none }

  lead_in = tokens[first - lead_size]
  is_comparing = lead_in.meaning is :from | :versus | :direction(_)
    or (lead_size > 0 and lead_in.text == "since")
    or (not basis.is_empty() and words.any(is_comparing_word))
    or is_british
  wording = words.map(word => singular(word)).join(" ")
  Period {
    span: lead_in.span.through(tokens[next - 1].span),
    wording,
    comparison: if basis is [named, ..] { "last {named.name}" } else { copy wording },
    lead: if is_comparing {
      :compares
    } else if lead_in.text is "on" | "over" {
      :either
    } else {
      :plain
    },
    may_be_earlier: not basis.is_empty() or words.any(word => marks_earlier(word, words)),
  }
}

fn lead_in_size(before: [Token]) -> Int {
  last = before.last() else return 0
  if last.text is "of" | "at" and before.get(before.size - 2)?.text == "as" { return 2 }
  is_lead_in = last.meaning is :from | :versus
    or last.text is "in" | "for" | "during" | "at" | "on" | "over" | "since" | "above" | "below"
  if is_lead_in { 1 } else { 0 }
}

// As in "Our Q3 revenue" and "Revenue YTD".
fn is_in_subject(before: [Token]) -> Bool {
  first = before.find_last_where(is_pause).map(at => at + 1) else 0
  before[first..].all(
    token => token.text is "the" | "total" | "net"
      or (token.meaning is :other | :loss | :profit and token.text is not "on" | "per")
  )
}

// As in "year over year" and "sequentially".
fn is_comparing_word(word: Str) -> Bool {
  word is "over" | "on" | "yoy" | "qoq" | "y" | "q" | "sequential" | "sequentially"
}

fn marks_earlier(word: Str, words: [Text]) -> Bool {
  match word {
    "same" | "comparable" | "corresponding" | "prior" | "previous" | "preceding" | "last" | "ago"
      | "earlier" | "end" => true
    "first" | "second" | "third" | "fourth" => words.has("quarter")
    "week" | "weeks" | "month" | "months" | "quarter" | "quarters" | "year" | "years" => false
    else => calendar_words.has(word) or word.bytes.any(byte => byte.is_digit())
  }
}

// Where a sentence is giving what it compares with, from a "versus" or a start to the next end.
pub fn compared_spans(tokens: [Token], clauses: [Clause]) -> List<Span> {
  starts = clauses.filter_map(clause => clause.start?.figure.span.start)
  ends = clauses.filter_map(clause => clause.end?.figure.span.start)
  var spans = List<Span>(), is_compared = false
  for token in tokens {
    if token.meaning is :versus or starts.has(token.span.start) {
      if not is_compared { spans.push(token.span) }
      is_compared = true
    } else if is_break(token.meaning) or token.meaning is :joiner or ends.has(token.span.start) {
      is_compared = false
    }

    if is_compared { spans[spans.size - 1].end = token.span.end }
  }

  spans
}

// In "rose to $19m from $15m for the six months", the period is that of both figures.
pub fn Period.is_comparison(self, tokens: [Token], compared: [Span], clauses: [Clause]) -> Bool {
  if @lead == :compares { return true }
  if not @may_be_earlier { return false }
  before = tokens.last_where(token => token.span.end <= @span.start) else return false
  follows_end = clauses.any(clause => clause.end?.figure.span == some(before.span))
  compared.any(span => span.has(@span))
    or (@lead == :either and not follows_end and before.meaning is :figure(_) | :direction(_))
}
