// Works out what part a figure or a direction word plays, from the words around it. Whatever is in
// doubt gets no part, since a wrong guess would flag a sentence that's true.
import ./figure { Figure }
import ./kinds { result_phrase_before, sign_word_after, sign_word_before }
import ./periods { begins_with_period }
import ./tokens { Token, meaning_at }
import ./vocabulary { Meaning, Wording, transitive_verbs }

pub type Part = start | end | change

// `first` is where the figure's phrase begins.
pub fn part_of(tokens: [Token], at: Int, first: Int) -> Part? {
  if is_adjusted(tokens, at) { return none }
  part = try part_by_cue(tokens, at, first)
  match part {
    :change if is_share_or_rate(tokens, at) => none
    :start if is_for_others(tokens, at) => none
    else => part
  }
}

fn part_by_cue(tokens: [Token], at: Int, first: Int) -> Part? {
  if restates_change(tokens, at) { return :change }
  cue = cue_before(tokens, at)
  if is_named_change(tokens, at, cue) { return :change }
  match meaning_at(tokens, cue) {
    // As in "from a $2m increase in sales".
    _ if meaning_at(tokens, at + 1) is :direction(wording) and wording.form == :noun => none
    // As in "grew at 5%".
    :to if tokens[cue].text == "at" and is_moving_verb(tokens, cue - 1) => none
    :to => :end
    :from | :versus => :start
    :hedge(_) if tokens[cue].text == "over" and meaning_at(tokens, cue - 1) is :figure(_) => :start
    :by => :change
    :direction(_) if wording_at(tokens, cue) is none => none
    :direction(_) => if is_above_or_below(tokens[cue]) { :start } else { :change }
    :was | :of => part_after_link(tokens, at, first)
    else => part_without_cue(tokens, at, first)
  }
}

// The word here, if it says how something moved. In "on higher costs", "higher" doesn't.
pub fn wording_at(tokens: [Token], at: Int) -> Wording? {
  :direction(wording) = meaning_at(tokens, at) else return transitive_at(tokens, at)
  before = meaning_at(tokens, at - if meaning_at(tokens, at - 1) is :basis(_) { 2 } else { 1 })
  after = meaning_after(tokens, at)
  describes_level =
    before is :figure(_) and meaning_at(tokens, cue_before(tokens, at - 1)) is :to | :from
  is_used = match wording.form {
    :verb => not is_adjective(tokens, at)
    :noun if describes_level => false
    :noun if before is :to => after is :figure(_) | :by | :to | :from
    :noun => before is :figure(_) or after is :of | :from or is_the_subject(tokens, at)
    _ if is_above_or_below(tokens[at]) => before is :figure(_) | :comma
    else => before is :figure(_) or after is :figure(_) | :to | :from | :by | :versus
  }

  if is_used { wording } else { none }
}

// The object has to lead straight to a figure, as it doesn't in "cut costs to lift margin to 42%".
fn transitive_at(tokens: [Token], at: Int) -> Wording? {
  wording = try transitive_verbs.get((try tokens.get(at)).text)
  var next = at + 1
  while meaning_at(tokens, next) is :other | :filler | :loss | :profit { next += 1 }
  has_object = at + 1 < next <= at + 4 and not is_adjective(tokens, at)
  leads_to_figure = (meaning_at(tokens, next), meaning_at(tokens, next + 1)) is (
    :to | :from | :by,
    :figure(_),
  ) | (:figure(_), :to | :from)
  if has_object and leads_to_figure { wording } else { none }
}

// Whether the figure is called a loss, as in "a net loss of $2m" and "a $2m net loss", or a profit,
// or neither.
pub fn is_called_loss(tokens: [Token], at: Int) -> Bool? {
  sign_word(tokens, at).map(token => token.meaning is :loss)
}

// Whether it's called that in so many words. An outflow is negative too, but needn't be bad.
pub fn is_called_result(tokens: [Token], at: Int) -> Bool {
  sign_word(tokens, at)?.text is some("loss" | "losses" | "profit" | "income" | "earnings")
}

fn sign_word(tokens: [Token], at: Int) -> Token? {
  lead = tokens[cue_before(tokens, at) + 1..at]
  lead.first_where(token => token.meaning is :loss | :profit)
    else sign_word_before(tokens, at)
    else try sign_word_after(tokens, at)
}

// Looks back past words that change nothing, as in "to a record" and "from last year's loss of".
fn cue_before(tokens: [Token], at: Int) -> Int {
  if result_phrase_before(tokens, at) is some(article) { return article - 1 }
  var cue = at - 1
  if meaning_at(tokens, cue) is :of and meaning_at(tokens, cue - 1) is not :other { cue -= 1 }
  while meaning_at(tokens, cue) is :filler | :basis(_) | :loss | :profit { cue -= 1 }
  cue
}

fn meaning_after(tokens: [Token], at: Int) -> Meaning {
  tokens[at + 1..].first_where(token => token.meaning is not :filler | :basis(_))?.meaning
    else :stop
}

fn is_above_or_below(token: Token) -> Bool { token.text is "above" | "below" }

fn is_moving_verb(tokens: [Token], at: Int) -> Bool {
  wording_at(tokens, at) is some(wording)
    and wording.form == :verb
    and wording.direction != some(:flat)
}

// As in "on increased costs".
fn is_adjective(tokens: [Token], at: Int) -> Bool {
  follows_subject = tokens.get(at - 1) is some(before)
    and (before.meaning is :other | :loss | :profit | :was | :basis(_) | :figure(_)
      or before.text == "which")
    and before.text is not "on" | "in" | "amid"
  meaning_at(tokens, at + 1) is :other | :loss | :profit and not follows_subject
}

// As in "The increase was $0.5m". Growth is a rate with ups and downs of its own.
fn is_the_subject(tokens: [Token], at: Int) -> Bool {
  tokens[at].text != "growth" and tokens.get(at - 1)?.text == "the"
}

// As in "a 12% increase", "$0.5m higher" and "(+12%)".
fn is_named_change(tokens: [Token], at: Int, cue: Int) -> Bool {
  is_set_off = meaning_at(tokens, cue) is :comma or tokens.get(cue)?.text == "("
  match meaning_after(tokens, at) {
    :direction(wording) if wording.form is :noun | :comparative =>
      meaning_at(tokens, cue) is not :to | :from
    :direction(wording) if wording.form == :particle => is_set_off
    else => is_set_off and tokens[at].meaning is :figure(figure) and figure.sign != :unsigned
  }
}

// As in "rose $0.5m, or 12%", but not "rose $0.5m, or $0.05 per share".
fn restates_change(tokens: [Token], at: Int) -> Bool {
  [.., _, link] = tokens[..at] else return false
  if link.meaning is not :also_called and link.text != "(" { return false }
  earlier = at - if meaning_at(tokens, at - 2) is :comma { 3 } else { 2 }
  meaning_at(tokens, earlier) is :figure(_)
    and (meaning_at(tokens, cue_before(tokens, earlier)) is :direction(_) | :by
      or ends_move(tokens, earlier, at))
    and (tokens.get(at + 1)?.text else "") is not "of" | "per" | "a" | "in" | "on" | "excluding"
      | "before"
}

// As in "from $4.1m to $4.6m, or 12%", where `end` is the position of the second amount.
fn ends_move(tokens: [Token], end: Int, percent: Int) -> Bool {
  meaning_at(tokens, end - 3) is :from
    and meaning_at(tokens, end - 1) is :to
    and tokens[percent].meaning is :figure(Figure { unit: :percent, .. })
    and meaning_at(tokens, percent + 1) is :stop | :comma
}

// As in "10% in constant currency" and "an annualized 8%".
fn is_adjusted(tokens: [Token], at: Int) -> Bool {
  :figure(figure) = tokens[at].meaning else return false
  if figure.unit != :percent { return false }
  for token in tokens[at + 1..min(at + 4, tokens.size)] {
    if token.meaning is :basis(:adjusted) { return true }
    if token.meaning is :figure(_) | :stop | :comma { break }
  }

  meaning_at(tokens, at - 1) is :basis(:adjusted)
}

// As in "2% of sales" and "1% a month". "12% per share" is still how far the figures moved.
fn is_share_or_rate(tokens: [Token], at: Int) -> Bool {
  (next, after) = (tokens.get(at + 1)?.text else "", tokens.get(at + 2)?.text else "")
  tokens[at].meaning is :figure(Figure { unit: :percent, .. })
    and (next == "of"
      or (next == "per" and after is not "share" | "diluted")
      or (next == "a" and after is "week" | "month" | "quarter"))
}

// As in "compared with 45% for peers". After "from", a figure is the start whatever it's for.
pub fn is_for_others(tokens: [Token], at: Int) -> Bool {
  if not tokens[at].is_figure() or meaning_at(tokens, cue_before(tokens, at)) is :from {
    return false
  }

  var next = at + 1
  while meaning_at(tokens, next) is :other | :filler | :basis(_) | :loss | :profit | :of {
    if tokens[next].text == "for" { return not begins_with_period(tokens[next + 1..]) }
    next += 1
  }

  false
}

// As in "$0.05 per diluted share", "5 cents a share" and "$0.05/share".
pub fn is_per_share(figure: Figure, tokens: [Token]) -> Bool {
  next = tokens.find_where(token => token.span.start >= figure.span.end) else return false
  noun = tokens[next + 1..].first_where(
    token => token.text is not "basic" | "and" | "fully" | "diluted" | "common" | "ordinary"
  )
  tokens[next].text is "per" | "a" | "/" and noun?.text == "share"
}

// "Was" and "of" lead to the ending value, except in "The increase in sales was $0.5m" and
// "compared with sales of $4.1m".
fn part_after_link(tokens: [Token], at: Int, first: Int) -> Part? {
  for index in reverse first..at {
    if tokens[index].is_figure() { return none }
    if wording_at(tokens, index) is some(wording) {
      return if wording.form == :noun { :change } else { none }
    }
  }

  if tokens[first].meaning is not :versus { return :end }

  // It has to be the same thing, which "…, against costs of $3m" isn't.
  name = try tokens[..at].last_where(token => token.meaning is :other)
  if tokens[..first].any(token => token.text == name.text) { :start } else { none }
}

// As in "We grew revenue 12% to $4.6m", "Profit of $2m" and "Revenue $4.6m vs $4.1m".
fn part_without_cue(tokens: [Token], at: Int, first: Int) -> Part? {
  if tokens[first..at].any(token => token.is_figure()) { return none }
  if tokens[first..at].find_last_where(token => token.is_verb()) is some(verb) {
    // In "rose to an estimated $4.6m from $4.1m", the figure has a cue, but it's out of reach.
    has_far_cue = tokens[first + verb..at].any(token => token.meaning is :to | :from)
    return if meaning_after(tokens, at) is :to | :from and not has_far_cue { :change } else { none }
  }

  if tokens[at].meaning is :figure(Figure { unit: :percent, .. })
      and tokens.get(at + 1)?.text == "to" {
    return :change
  }

  follows_name = meaning_at(tokens, at - 1) is :other | :loss | :profit | :colon | :of
  if follows_name and tokens[at].meaning is :figure(figure) and figure.unit != :count {
    part_after_link(tokens, at, first)
  } else {
    none
  }
}
