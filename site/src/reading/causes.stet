// Finds the list of causes that follows a clause.
import ../arithmetic/facts { Direction }
import ../arithmetic/rounded { hundred_percent }
import ./cause { Cause, cause_in, is_naming, may_be_level, may_be_size, share_positions }
import ./clauses { Clause }
import ./cues { wording_at }
import ./items { Item, items_of }
import ./new_statements { turns_from_causes }
import ./sentence_ends { has_doubtful_stop }
import ./span { Span }
import ./tokens { Token, meaning_at }
import ./units { number_words }

// The "three" in "driven by three items".
pub data Announced { span: Span, count: Int }

// Only a list that `is_complete` has to reach the total. One that says "mainly", or that has an
// item with no figure, doesn't. One that `may_be_parts` may add up to the end instead of the
// change.
pub data Causes {
  cue: Span,
  span: Span,
  items: List<Cause> = [],
  announced: Announced?,
  is_complete: Bool,
  may_be_parts: Bool,
}

pub fn causes_after(clause: Clause, move: Direction?, tokens: [Token], text: Str) -> Causes? {
  cue = try cue_after(clause, tokens)
  first = first_item_at(tokens, cue)
  last_figure = tokens[..clause.next].find_last_where(token => token.is_figure()) else clause.first
  shares = share_positions(tokens[first..]).map(at => first + at)
  first_share = shares.first() else first
  var causes = Causes {
    cue: tokens[cue].span,
    span: tokens[cue].span,
    // A count comes before its list, so "$2m from selling 400 items" isn't one.
    announced: announced_in(tokens[cue..(shares.first() else tokens.size)]),
    is_complete: tokens[cue].meaning is :because | :comprising | :colon
      and tokens[last_figure..first_share].all(token => token.meaning is not :partly | :including),
    may_be_parts: tokens[cue].meaning is :comprising | :colon,
  }

  causes.read_items(tokens[first..], move, text)
  causes.doubt_signs(move, text)

  // Causes in sentences of their own are only all there is if that many were announced.
  is_in_prose = meaning_at(tokens, first - 1) is :stop and tokens[first - 1].text != "\n"
  if is_in_prose and causes.announced?.count != some(causes.items.size) {
    causes.is_complete = false
  }

  if causes.items.size == 1
      and items_of(tokens[first..])
        .any(item => item.side != :taken_off and may_be_size(item.tokens)) {
    causes.is_complete = false
  }

  if is_nested(tokens[first..], text) or are_shares_of_whole(causes.items) {
    causes.is_complete = false
  }

  if causes.may_be_parts and causes.items.size < 2 { return none }
  causes
}

fn Causes.read_items(edit self, tokens: [Token], move: Direction?, text: Str) {
  for Item { tokens: item, side } in items_of(tokens) {
    if turns_from_causes(item) {
      if may_go_on(item) { @is_complete = false }
      return
    }

    if is_total(item) { continue }
    if is_qualified(item) { @is_complete = false }

    // An item may go on after the brackets that hold the next one.
    end = max(@span.end, item[item.size - 1].span.end)
    if side == :taken_off {
      @span.end = end
    } else if cause_in(item, move, side == :offset, text) is some(cause) {
      @items.push(cause)
      @span.end = end
      if may_be_level(item) and not @may_be_parts { @is_complete = false }
      if may_be_own_statement(item) and @announced is none { @is_complete = false }
    } else if item.any(token => is_naming(token) or token.is_figure()) {
      @span.end = end
      @is_complete = false
    }
  }

  last = tokens.last_where(token => token.meaning is not :stop) else return

  // A passage only keeps its last stop if it may have been cut short there.
  if has_doubtful_stop(last, text.size, text) { @is_complete = false }
}

// If only some of the figures are in brackets, those may be an accountant's negatives. Under a
// fall, the negatives may then be what made it or what offset it, and the same goes for minus
// signs.
fn Causes.doubt_signs(edit self, move: Direction?, text: Str) {
  in_brackets = @items.map(cause => text[..cause.figure.span.start].ends_with("("))
  var has_negative = false, has_plain = false
  for index, cause in @items {
    is_negative = in_brackets[index] or cause.figure.sign == :minus
    has_negative = has_negative or is_negative
    has_plain = has_plain or (not is_negative and cause.figure.sign == :unsigned)
  }

  is_open_fall = move is some(:fall) and has_negative and has_plain
  for index, edit cause in @items {
    if cause.effect == :against_move { continue }
    if is_open_fall { cause.figure.sign = :unsigned }
    if is_open_fall or (in_brackets[index] and in_brackets.has(false)) { cause.effect = :either }
  }
}

// Words such as "driven by", so long as nothing else has been said since the clause. With no such
// words, as in "…, as pricing added $0.3m", the list starts where the clause ends.
fn cue_after(clause: Clause, tokens: [Token]) -> Int? {
  if meaning_at(tokens, clause.next) is :colon
      and not sets_off_one_figure(tokens, clause.next)
      and meaning_at(tokens, clause.next + 1) is not :because | :partly {
    return clause.next
  }

  for at in clause.next..tokens.size {
    if tokens[at].meaning is :because | :comprising | :including { return at }
    if tokens[at].meaning is :contributed | :subtracted { return clause.next }
    if tokens[at].is_figure() or tokens[at].is_verb() or tokens[at].meaning is :contrast { break }
  }

  none
}

// No list begins in "(prior year: $4.6m)", or at the dash in "— a restated $4.6m, driven by".
fn sets_off_one_figure(tokens: [Token], colon: Int) -> Bool {
  rest = tokens[colon + 1..]
  at = rest.find_where(token => token.meaning is :stop | :because or token.text is "(" | ")")
    else return false
  may_be_item = tokens[colon].text == ":" and rest[..at].any(is_naming)
  is_closed = rest[at].text == ")" or (rest[at].meaning is :because and not may_be_item)
  is_closed and rest[..at].count(token => token.is_figure()) == 1
}

// Passes over "by", or over a whole introduction such as "by three items:".
fn first_item_at(tokens: [Token], cue: Int) -> Int {
  var first = cue + 1
  while meaning_at(tokens, first) is :by | :to | :of | :partly { first += 1 }
  introduction = tokens[first..first + (share_positions(tokens[first..]).first() else 0)]
  if introduction.find_where(token => token.meaning is :bullet) is some(at) { return first + at }
  if introduction.find_last_where(token => token.meaning is :stop) is some(at) {
    return first + at + 1
  }

  first + (introduction.find_where(token => token.meaning is :colon) else 0)
}

pub fn announced_in(tokens: [Token]) -> Announced? {
  noun = try tokens.find_where(
    token => token.text is "items" | "factors" | "things" | "drivers" | "causes" | "reasons"
  )
  number = try tokens.get(noun - 1)
  Announced {
    span: number.span,
    count: number_words.find(number.text) else try number.text.to_int(),
  }
}

// "…, but FX took away $4m" has no verb that's known, so it may be one more cause.
fn may_go_on(item: [Token]) -> Bool {
  not share_positions(item).is_empty() and not item.any(token => token.is_verb())
}

// As in "Total: $5m" and "for a total of $5m", but not "total rewards" or "price added a total of".
fn is_total(item: [Token]) -> Bool {
  item.any(token => token.text == "total")
    and item[0].meaning is not :offset
    and not item.any(token => is_naming(token) and token.text != "for")
}

// After "of which" or "or", a figure is already counted in another. "In part" and "the rest" say
// that some aren't given, but "the rest of Europe" is a name.
fn is_qualified(item: [Token]) -> Bool {
  for at, token in item {
    if token.meaning is :including | :also_called
        or (token.meaning is :partly and token.text == "in")
        or (token.text is "rest" | "remainder" and meaning_at(item, at + 1) is not :of) {
      return true
    }
  }

  false
}

// A bullet that's indented under another is already counted in it.
fn is_nested(tokens: [Token], text: Str) -> Bool {
  indents = tokens
    .filter(token => token.meaning is :bullet)
    .map(bullet => text[..bullet.span.start].cut_last('\n').1?.size)
  indents.any(indent => indent != indents[0])
}

// As in "60% from goods and 40% from services".
fn are_shares_of_whole(items: [Cause]) -> Bool {
  figures = items.map(cause => cause.figure)
  miss = figures.sum(figure => figure.value) - hundred_percent
  figures.all(figure => figure.unit == :percent)
    and 2 * miss.abs() <= figures.sum(figure => figure.place)
}

// As in "…, and costs fell $0.2m", or a later sentence such as "Europe contributed $1.2m".
fn may_be_own_statement(item: [Token]) -> Bool {
  if item[0].text == "." and item.any(token => token.meaning is :contributed) { return true }
  verb = item.find_where(token => token.is_verb()) else return false
  item[0].meaning is not :bullet
    and wording_at(item, verb) is not none
    and item.get(verb - 1)?.text != "which"
}
