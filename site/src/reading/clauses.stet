// Groups tokens into clauses, each of which is about one move of one thing.
//
// The tokens are first cut into short phrases. A phrase then joins the clause before it if it goes
// on about the same move, as ", up from $4.1m" does and ", down 2% on last quarter" doesn't.
import ./cues { Part, is_called_loss, is_called_result, is_for_others, part_of, wording_at }
import ./figure { Figure }
import ./kinds { is_after_tax }
import ./measure { measure_of }
import ./periods { is_part_of_date, is_period_word, may_qualify_period }
import ./span { Span }
import ./tokens { Token, meaning_at }
import ./vocabulary { Basis, Meaning, Wording }

pub data Word { span: Span, wording: Wording }

pub fn Word.has_merit(self) -> Bool { @wording.merit is not none }

pub fn Word.is_flat(self) -> Bool { @wording.direction == some(:flat) }

fn Word.is_plain_verb(self) -> Bool {
  @wording.form == :verb and @wording.direction is some(:rise | :fall) and not @wording.is_of_pace
}

pub data Level { figure: Figure, is_loss: Bool?, is_result: Bool }

// A clause has the tokens from `first` up to `next`. One that `is_sequel` has no subject of its
// own.
pub data Clause {
  first: Int,
  next: Int,
  is_sequel: Bool,
  has_figure: Bool = false,
  words: List<Word> = [],
  start: Level? = none,
  end: Level? = none,
  changes: List<Figure> = [],
  basis: Basis? = none,
}

// As in "…, but weakened 4% from last quarter", but not "…, and a 10% improvement in costs".
pub fn Clause.shares_subject(self, tokens: [Token]) -> Bool {
  for at in @first + 1..@next {
    if tokens[at].text == "in"
        and tokens[at - 1].meaning is :direction(Wording { form: :noun, .. }) {
      return false
    }
  }

  @is_sequel and not tokens[@first].is_verb()
}

pub fn clauses_of(tokens: [Token], text: Str) -> List<Clause> {
  var clauses = List<Clause>(), at = 0
  while at < tokens.size {
    var phrase = phrase_from(tokens, at)
    at = phrase.next
    if clauses.last() is some(last)
        and belongs(tokens, last, phrase)
        and not is_counterpoint(tokens, last, phrase, text) {
      clauses[clauses.size - 1].absorb(phrase)
      continue
    }

    // A second comparison has the same end, as in "…, and down from $4.8m last quarter".
    if phrase.end is none and is_second_comparison(tokens, phrase) {
      phrase.end = clauses.last()?.end
    }

    clauses.push(phrase)
  }

  clauses
}

fn phrase_from(tokens: [Token], first: Int) -> Clause {
  var phrase = Clause { first, next: first, is_sequel: is_sequel(tokens, first) }
  for at in first..tokens.size {
    if at > first and starts_phrase(tokens, at, phrase) { break }
    phrase.next = at + 1
    if wording_at(tokens, at) is some(wording) {
      // In "The decline in sales slowed", only the verb says how the figures moved.
      if not phrase.has_figure { phrase.words.clear() }
      phrase.words.push(Word { span: tokens[at].span, wording })
    }

    if tokens[at].meaning is :basis(basis) and basis != :adjusted { phrase.basis = basis }
    if phrase.start is not none and is_earlier_quarter(tokens, at) { phrase.basis = :quarter }
    if tokens[at].meaning is :figure(figure) {
      phrase.has_figure = true
      if part_of(tokens, at, first) is some(part) {
        phrase.add(part, Level {
          figure,
          is_loss: is_called_loss(tokens, at),
          is_result: is_called_result(tokens, at),
        })
      }
    }
  }

  phrase
}

// As in "from $4.5m in Q2", with no year after it.
fn is_earlier_quarter(tokens: [Token], at: Int) -> Bool {
  tokens[at].text is "q1" | "q2" | "q3" | "q4" | "quarter"
    and meaning_at(tokens, at + 1) is :stop | :comma
}

fn Clause.is_idle(self) -> Bool {
  @words.is_empty() and @changes.is_empty() and @start is none and @end is none
}

fn Clause.add(edit self, part: Part, level: Level) {
  taken = if part == :start { @start } else { @end }
  match part {
    :change => @changes.push(level.figure)
    // After "from $4m to $5m in June to $6m", there's no telling which step a change is for.
    _ if taken is some(earlier) => if earlier.figure.is_like(level.figure) { @changes.clear() }
    :start => @start = level
    :end => @end = level
  }
}

fn Clause.absorb(edit self, phrase: Clause) {
  // "Margin improved, falling to 38%" still says that it got better, and "rose, up 5%" that it
  // rose.
  if not @has_figure and not phrase.words.is_empty() {
    @words.retain(word => word.has_merit() or word.is_plain_verb() or word.is_flat())
  }

  @next = phrase.next
  @has_figure = @has_figure or phrase.has_figure
  @words.extend(phrase.words)
  @changes.extend(phrase.changes)
  if @start is none { @start = phrase.start }
  if @end is none { @end = phrase.end }
  if @basis is none { @basis = phrase.basis }
}

fn starts_phrase(tokens: [Token], at: Int, phrase: Clause) -> Bool {
  match tokens[at].meaning {
    _ if is_inside_phrase(tokens, at) => false
    :comma | :colon | :joiner | :side_clause => true
    :versus => meaning_at(tokens, at - 1) is not :direction(_)
    :direction(wording) => phrase.has_figure
      and (wording.form == :verb
        or (wording.form == :particle and meaning_at(tokens, at + 1) is :figure(_)))
    // As in "Profit rose to $5m on sales up 3%".
    :other => phrase.end is not none and tokens[at].text is "on" | "amid" | "following" | "given"
    else => is_break(tokens[at].meaning)
  }
}

// Whether this only looks like a pause, as in "as of June 30, 2026" and "profit after tax".
fn is_inside_phrase(tokens: [Token], at: Int) -> Bool {
  is_part_of_date(tokens, at) or is_after_tax(tokens, at)
}

pub fn parts_clause(tokens: [Token], at: Int) -> Bool {
  is_pause(tokens[at]) and not is_inside_phrase(tokens, at)
}

pub fn is_break(meaning: Meaning) -> Bool {
  meaning is :stop | :bullet | :semicolon | :contrast | :because | :comprising | :including
    | :offset
}

pub fn is_pause(token: Token) -> Bool {
  token.meaning is :comma | :colon | :joiner | :side_clause or is_break(token.meaning)
}

fn is_sequel(tokens: [Token], first: Int) -> Bool {
  if first == 0 or (tokens[first].meaning is :colon and tokens[first].text == ":") { return false }
  var has_date = false
  for at in first..tokens.size {
    match tokens[at].meaning {
      :comma | :colon | :joiner | :contrast | :filler | :basis(_) | :was => continue
      :to | :from | :versus | :by | :also_called | :figure(_) => return true
      :direction(_) => return wording_at(tokens, at) is not none
      _ if is_part_of_date(tokens, at) => has_date = true
      _ if has_date and (is_period_word(tokens[at]) or may_qualify_period(tokens[at])) => continue
      else => return false
    }
  }

  false
}

fn is_second_comparison(tokens: [Token], phrase: Clause) -> Bool {
  phrase.is_sequel
    and phrase.start is not none
    and tokens[phrase.first].meaning is not :versus
    and phrase.words.any(word => word.wording.form != :verb)
}

fn belongs(tokens: [Token], clause: Clause, phrase: Clause) -> Bool {
  opening = tokens[phrase.first].meaning
  if is_break(opening) { return false }
  if not clause.has_figure and clause.words.is_empty() { return true }
  if phrase.is_idle() {
    return opening is :comma or (opening is :versus and not compares_with_others(tokens, phrase))
  }

  phrase.is_sequel
    and opening is not :joiner
    and (clause.start is none or phrase.start is none)
    and (clause.end is none or phrase.end is none)
    and has_same_basis(clause, phrase)
    and (phrase.words.is_empty() or is_same_move(tokens, clause, phrase))
}

// Whatever follows "compared with 45% for peers" may be about that comparison.
fn compares_with_others(tokens: [Token], phrase: Clause) -> Bool {
  for at in phrase.first..phrase.next {
    if is_for_others(tokens, at) { return true }
  }

  false
}

// As in "Sales improved 12% to $4.6m, down from $4.8m last quarter", which has two moves.
fn is_counterpoint(tokens: [Token], clause: Clause, phrase: Clause, text: Str) -> Bool {
  ([judgment], [word, ..]) = (clause.words[..], phrase.words[..]) else return false
  names_its_start = phrase.start is not none
    and tokens[phrase.first..phrase.next].any(token => token.meaning is :basis(_) | :other)
  if not judgment.has_merit() or clause.changes.is_empty() or not names_its_start { return false }
  better = measure_of(clause, clause.first, tokens, text).better
  ways = [judgment, word].filter_map(said => said.wording.direction_given(better))
  ways.has(:rise) and ways.has(:fall)
}

fn has_same_basis(clause: Clause, phrase: Clause) -> Bool {
  if clause.words.is_empty() and clause.start is none { return true }
  basis = phrase.basis else return true
  if clause.basis is some(earlier) { basis == earlier } else { basis != :plan }
}

// Whether a phrase that has its own direction word is still about the clause's move.
fn is_same_move(tokens: [Token], clause: Clause, phrase: Clause) -> Bool {
  wording = phrase.words[0].wording
  if tokens[phrase.first].meaning is :versus { return false }
  if contradicts_verb(tokens, clause, phrase) { return true }
  if phrase.changes.any(change => clause.changes.any(earlier => earlier.unit == change.unit)) {
    return false
  }

  if clause.words.is_empty() and clause.start is none { return true }
  if phrase.words[0].is_flat() and clause.words.any(word => word.wording.opposite != "") {
    return says_only_the_move(tokens[phrase.first..], clause.basis)
  }

  if qualifies_flat(tokens, clause, phrase) { return true }

  // In ", down 3% in Europe", the extra words may well name another move.
  is_qualified = tokens[phrase.first..phrase.next].any(token => token.meaning is :other)
  if phrase.start is none and is_qualified and wording.form != :noun { return false }
  if clause.start is not none and clause.end is not none { return true }
  clause.words.all(
    word => word.wording.direction == wording.direction or word.wording.direction is none
  ) and (clause.changes.is_empty() or phrase.changes.is_empty() or phrase.start is none)
}

// "Rose to $4.1m, down from $4.6m" names no second comparison, so one of its words is wrong. Beside
// a negative, or after "a record", both may be right.
fn contradicts_verb(tokens: [Token], clause: Clause, phrase: Clause) -> Bool {
  end = if clause.end is none { phrase.end } else { clause.end }
  (some(from), some(to)) = (phrase.start, end) else return false
  from.figure.is_like(to.figure)
    and from.figure.sign != :minus
    and clause.basis is none
    and not clause.words.is_empty()
    and clause.words.all(
      word => word.is_plain_verb() and word.wording.direction != phrase.words[0].wording.direction
    )
    and tokens[phrase.first..phrase.next].all(
      token => token.meaning is :comma | :direction(_) | :figure(_) | :to | :from | :by | :of
        or token.text is "a" | "an"
    )
}

// "Flat at $4.6m, up 12%" is one move, so long as neither half names a comparison.
fn qualifies_flat(tokens: [Token], clause: Clause, phrase: Clause) -> Bool {
  [flat] = clause.words[..] else return false
  at = tokens[..phrase.first].find_last_where(token => token.span == flat.span) else return false
  flat.is_flat()
    and clause.basis is none
    and tokens[clause.first..at].all(token => token.meaning is not :versus)
    and says_only_the_move(tokens[at..], none)
}

// Whether these have only figures and the words that join them, up to the next break, and no basis
// but this one. ", flat sequentially" and ", flat excluding FX" may be about some other move.
fn says_only_the_move(tokens: [Token], basis: Basis?) -> Bool {
  for at, token in tokens {
    if token.meaning is :stop | :semicolon | :because | :contrast { break }
    is_plain = match token.meaning {
      :basis(named) => basis == some(named)
      :versus | :from => meaning_at(tokens, at + 1) is :figure(_)
      :comma | :colon | :direction(_) | :figure(_) | :to | :by | :of | :also_called | :filler =>
        true
      else => token.text is "(" | ")"
    }

    if not is_plain { return false }
  }

  true
}
