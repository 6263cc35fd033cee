// Takes a sentence apart, for those that read its values and its shares.
import ../reading/clauses { Clause, clauses_of }
import ../reading/cues { is_for_others }
import ../reading/plans { is_plan_or_estimate }
import ../reading/span { Span }
import ../reading/tokens { Token, meaning_at }
import ./names { is_comparing, is_forecast }
import ./openings { Opening, opening_of }
import ./owners { opens_with_part }
import ./timing { Period, compared_spans, periods_in, without_periods }

// Its `words` are its tokens without its periods, and what follows its opening begins at `body`. It
// has its values' own `periods`, and the names of its `comparisons`. One that `has_other_start`
// compares with a plan or with peers, so its starts aren't earlier values. One `is_about_part` if
// it, or the sentence that it was cut from, opens with a part's revenue.
pub data Sentence {
  span: Span,
  tokens: List<Token>,
  words: List<Token>,
  opening: Opening,
  body: Int,
  clauses: List<Clause>,
  compared: List<Span>,
  periods: List<Period>,
  comparisons: List<Text>,
  has_other_start: Bool,
  is_about_part: Bool,
}

// What follows a second opening, as in "…, while in Asia, sales fell", is a sentence of its own.
pub fn sentences_in(tokens: [Token], text: Str) -> List<Sentence> {
  periods = periods_in(tokens, text)
  words = without_periods(tokens, periods)
  var sentences = List<Sentence>(), first = 0, has_figure = false
  for at, word in words {
    has_figure = has_figure or word.is_figure()
    if word.meaning is :because | :including | :comprising | :offset { has_figure = false }
    is_parting = word.meaning is :semicolon or (has_figure and word.meaning is :contrast | :joiner)
    if not is_parting or opening_of(words[at + 1..], text).size == 0 { continue }
    cut = position_of(tokens, word.span.start)
    if cut > first {
      sentences.push(sentence_of(tokens[first..cut], periods, sentences.last(), text))
    }

    (first, has_figure) = (cut + 1, false)
  }

  sentences.push(sentence_of(tokens[first..], periods, sentences.last(), text))
  sentences
}

fn sentence_of(
  tokens: [Token],
  all_periods: [Period],
  cut_from: read Sentence?,
  text: Str,
) -> Sentence {
  span = tokens[0].span.through(tokens[tokens.size - 1].span)
  periods = all_periods.filter(period => span.has(period.span))
  words = without_periods(tokens, periods)
  opening = opening_of(words, text)
  clauses = if tokens.any(token => token.is_figure()) { clauses_of(tokens, text) } else { [] }
  compared = compared_spans(tokens, clauses)
  others = other_comparisons(tokens)
  comparisons = periods.filter(period => period.is_comparison(tokens, compared, clauses))
  Sentence {
    span,
    tokens,
    body: if opening.size == 0 { span.start } else { words[opening.size - 1].span.end },
    is_about_part: (cut_from?.is_about_part else false) or opens_with_part(words[opening.size..]),
    words,
    opening,
    periods: periods.filter(period => not comparisons.has(period)),
    has_other_start: not others.is_empty(),
    comparisons: comparisons.map(period => period.comparison) + others + second_start(clauses),
    clauses,
    compared,
  }
}

fn other_comparisons(tokens: [Token]) -> List<Text> {
  if not tokens.any(is_comparing) { return [] }
  var names = List<Text>()
  for at, token in tokens {
    if is_plan_or_estimate(token) and tokens.get(at - 1)?.text != "as" { names.push("a plan") }
    if is_for_others(tokens, at) and tokens[..at].any(before => before.meaning is :versus) {
      names.push("others")
    }
  }

  names
}

// "Rose 12% to $4.6m, down from $4.8m in Q2" has two comparisons, though it only names one.
fn second_start(clauses: [Clause]) -> List<Text> {
  for at in 1..clauses.size {
    (before, clause) = (clauses[at - 1], clauses[at])
    has_move = before.start is not none or not before.changes.is_empty()
    if has_move and clause.is_sequel and clause.start is not none { return ["first", "second"] }
  }

  []
}

// The position of the first token that begins at or after this byte.
pub fn position_of(tokens: [Token], byte: Int) -> Int {
  tokens.partition_point(token => token.span.start < byte)
}

pub fn Sentence.words_in(self, start: Int, end: Int) -> [Token] {
  @words[position_of(@words, start)..position_of(@words, max(start, end))]
}

// The period that's worded for this part of the sentence or in its opening, or "" if there's none.
pub fn Sentence.period_in(self, part: Span) -> Text {
  var wordings = List<Text>()
  for period in @periods {
    is_own = period.span.end <= @body or part.start <= period.span.start < part.end
    if is_own and not wordings.has(period.wording) { wordings.push(period.wording) }
  }

  wordings.join(" ")
}

// "We expect sales to rise and costs to fall to $3m" is a forecast to its end, but "Sales beat the
// plan and costs fell to $3m" isn't one.
pub fn Sentence.leaves_out(self, byte: Int) -> Bool {
  before = @words_in(@body, byte)
  for at, word in before {
    is_verb = not is_plan_or_estimate(word)
      or meaning_at(before, at + 1) is :to
      or meaning_at(before, at - 1) is :was
    if is_forecast(word) and is_verb { return true }
  }

  @opening.is_left_out
}

pub fn Sentence.is_compared(self, span: Span) -> Bool { @compared.any(part => part.has(span)) }
