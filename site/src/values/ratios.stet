// Finds the percentages that are one amount over another, as shares and margins are.
import ../reading/clauses { is_pause }
import ../reading/figure { Figure }
import ../reading/measure { is_noun, singular }
import ../reading/qualifiers { qualifies_value }
import ../reading/span { Span }
import ../reading/tokens { Token, meaning_at }
import ./layout { Line }
import ./margins {
  is_margin_word, is_of_whole, is_profit, is_profit_or_margin, kind_of_margin, profit_label,
  profits_for, revenue_names,
}
import ./mentions { Mention }
import ./names { Name, is_forecast, is_past, name_of, words_of }
import ./operands {
  Base, Named, base_in, is_amount, leads_to_base, named_amounts, stands_clear, without_the_whole,
}
import ./owners { is_whole_profit }
import ./sentence { Sentence, position_of }
import ./subjects { owner_at }

// It's the sentence's `own` amount if there is one. Otherwise it's the first of its `names` that
// has tied values, for the `period` if that's worded.
pub data Operand { label: Text, own: Figure? = none, names: List<Text> = [], period: Text = "" }

// One that `is_start` goes with starting values. One that `is_of_part` is a margin that isn't the
// whole business's, so it only has its own amounts.
pub data Ratio {
  title: Text,
  percent: Figure,
  part: Operand,
  base: Operand,
  is_start: Bool,
  is_of_part: Bool,
}

// A percentage in its sentence. A forecast or a qualified one `is_apart` from the draft's values.
// One that `is_of_part` is known to be the margin of a part, or of someone else, and only uses
// the `parts_amounts`.
data Site {
  sentence: read Sentence,
  earlier: read Line?,
  amounts: [Named],
  parts_amounts: [Named],
  at: Int,
  percent: Figure,
  mention: Mention?,
  period: Text,
  is_apart: Bool,
  follows_ratio: Bool,
  is_of_part: Bool = false,
}

// `earlier` is the sentence before, which "This" may stand for.
pub fn ratios_in(
  sentence: Sentence,
  mentions: [Mention],
  earlier: read Line?,
  text: Str,
) -> List<Ratio> {
  words = sentence.words[..]
  if words.any(word => word.text == "respectively")
      or not words.any(word => word.meaning is :figure(Figure { unit: :percent, .. })) {
    return []
  }

  amounts = named_amounts(sentence, mentions, text)
  parts_amounts = without_the_whole(amounts, sentence)
  var ratios = List<Ratio>()
  for at, word in words {
    :figure(percent) = word.meaning else continue
    if percent.unit != :percent { continue }
    site = site_of(
      sentence,
      earlier,
      mentions,
      amounts,
      parts_amounts,
      at,
      percent,
      not ratios.is_empty(),
    )
    ratio = if site.mention?.level_at(percent) is not none {
      site.of_subject(text)
    } else if leads_to_base(words[at + 1..]) {
      site.after_amount(text)
    } else {
      site.margin_phrase(text)
    }

    if ratio is some(found) { ratios.push(found) }
  }

  ratios
}

fn site_of(
  sentence: Sentence,
  earlier: read Line?,
  mentions: [Mention],
  amounts: [Named],
  parts_amounts: [Named],
  at: Int,
  percent: Figure,
  follows_ratio: Bool,
) -> Site {
  later = mentions.partition_point(mention => mention.span.start <= percent.span.start)
  mention = mentions.get(later - 1)
  is_within = mention?.span.has(percent.span) else false
  reach = Span {
    start: mention?.span.start else sentence.span.start,
    end: mentions.get(later)?.span.start else sentence.span.end,
  }

  unread = sentence.words_in(mention?.span.end else sentence.body, percent.span.start)
  Site {
    sentence,
    earlier,
    amounts,
    parts_amounts,
    at,
    percent,
    period: if is_within { mention?.period else "" } else { sentence.period_in(reach) },
    is_apart: mention?.standing is some(:left_out | :qualified)
      or sentence.leaves_out(percent.span.start)
      or unread.any(word => qualifies_value(word) or is_forecast(word)),
    mention,
    follows_ratio,
  }
}

// Whether the profit or the margin with this name and figure is a part's, or someone else's.
fn Site.is_parts(self, name: Str, figure: Figure) -> Bool {
  follows_parts_profit =
    @mention is some(mention) and mention.is_of_part and not mention.name.words.ends_with("margin")
  @sentence.is_about_part
    or follows_parts_profit
    or not is_whole_profit(name)
    or not @has_whole_subject(figure)
}

fn Site.has_whole_subject(self, figure: Figure) -> Bool {
  owner = owner_at(@sentence, figure.span.start)
  if owner != :earlier { return owner == :whole }
  line = @earlier else return false
  not line.sentence.is_about_part
    and not (line.mentions.last()?.is_of_part else false)
    and owner_at(line.sentence, line.sentence.span.end) == :whole
}

// A profit's share "of revenue" is its margin, but its share "of total revenue" isn't.
fn Site.as_share(self, name: Str, figure: Figure, base: Base) -> Site {
  is_margin = is_profit_or_margin(name)
    and revenue_names.has(base.name.words)
    and not base.name.label.lower_ascii().words().any(word => word == "total")
  Site { ..self, is_of_part: is_margin and @is_parts(name, figure) }
}

// As in "Gross margin was 41%", "Tax as a percentage of sales was 5%" and "Tax was 5% of sales".
fn Site.of_subject(self, text: Str) -> Ratio? {
  mention = try @mention
  if mention.standing == :qualified { return none }
  is_start = mention.start?.span == some(@percent.span)
  (subject, named_base) = mention.ratio else (copy mention.name, none)
  kind = kind_of_margin(subject.words)

  // In "was 5% of sales, up from 4%", the end gives the start its base.
  words = @sentence.words[..]
  levels = [some(@percent), mention.end, mention.start].filter_map(level => level)
  afters = levels.map(level => position_of(words, level.span.end))
  base = if afters.first_where(at => leads_to_base(words[at..])) is some(at) {
    some(try base_in(words[at..], text))
  } else {
    (named_base else @sentence.opening.base).map(name => Base { name })
  }

  first = [mention.start, mention.end].filter_map(level => level).min_by(level => level.span.start)
    else @percent
  site = if base is some(named) {
    @as_share(subject.words, first, named)
  } else {
    Site { ..self, is_of_part: @is_parts(subject.words, first) }
  }

  var part = if kind is some(known) {
    site.operand(profit_label(subject.label), profits_for(known), is_start)
  } else {
    site.operand(subject.label, [subject.words], is_start)
  }

  if base is some(named) {
    // Whatever it's a share of, a part's profit isn't the value that has its name.
    if mention.is_of_part { part.names = [] }
    return site.share(subject, part, named, is_start)
  }

  if kind is none { return none }
  site.margin(mention.name.label, part, is_start, true)
}

// As in "$45m, or 27% of revenue" and "$45m (27% of revenue)".
fn Site.after_amount(self, text: Str) -> Ratio? {
  words = @sentence.words[..]
  at = try words[..@at].find_last_where(word => not is_restating(word))
  :figure(figure) = words[at].meaning else return none
  is_moved_to =
    meaning_at(words, @at - 1) is :to and words[@at - 2].text is not "equal" | "equivalent"
  if not is_amount(figure) or at == @at - 1 or is_moved_to { return none }

  // In "rose to $45m from $40m, or 27% of revenue", it may be about either amount.
  is_start = @sentence.is_compared(figure.span)
  follows_end = (@mention?.end?.span.start else figure.span.start) < figure.span.start
  if is_start and follows_end and not @follows_ratio and @says_from() { return none }
  name = if @mention is some(mention) and mention.level_at(figure) is not none {
    copy mention.name
  } else {
    @amounts.first_where(named => named.figure.span == figure.span)?.name
      else Name { words: "", label: "Amount" }
  }

  base = try base_in(words[@at + 1..], text)
  is_named = @amounts.any(named => named.figure.span == figure.span)
  site =
    @as_share(if is_named { name.words } else { nouns_before(words[..at], text) }, figure, base)
  site.share(name, Operand { label: name.label, own: figure }, base, is_start)
}

// The "gross profit" in "lifting gross profit to".
fn nouns_before(words: [Token], text: Str) -> Text {
  last = words.find_last_where(is_plain_noun) else return ""
  first = words[..last]
      .find_last_where(word => not is_plain_noun(word) and word.text != "net")
      .map(at => at + 1)
    else 0
  words_of(words[first..=last], text)
}

fn is_plain_noun(word: Token) -> Bool { is_noun(word) and word.meaning is not :direction(_) }

fn is_restating(word: Token) -> Bool {
  word.meaning is :comma | :also_called | :was | :colon
    or word.text is "(" | "which" | "represents" | "represented" | "equal" | "equivalent" | "to"
      | "just" | "only"
}

fn Site.share(self, subject: Name, part: Operand, base: Base, is_start: Bool) -> Ratio {
  // In "Revenue was $2m, or 20% of total revenue", the base is some larger revenue.
  is_itself = subject.words == base.name.words and base.period is none
  names: List<Text> = if is_itself { [] } else { [base.name.words] }
  Ratio {
    title: "{subject.label} as a share of {base.name.label}",
    percent: @percent,
    part,
    base: @operand(base.name.label, names, is_start, period: base.period),
    is_start,
    is_of_part: @is_of_part,
  }
}

// As in ", a margin of 15.6%" and "with a 41% gross margin".
fn Site.margin_phrase(self, text: Str) -> Ratio? {
  words = @sentence.words[..]
  (margin, first) = try margin_around(words, @at, text)

  // After "to $22m from $20m" it's the end's margin, but after "versus $20m" it may be either's.
  is_compared = @sentence.is_compared(words[max(first - 1, 0)].span)
  if is_compared and not @follows_ratio and not @says_from() { return none }
  is_start = is_compared and @follows_ratio

  // As in "Peers have a gross margin of 50%".
  is_ours =
    @mention is not none or words[..first].all(is_pause) or words[..first].any(is_own_subject)
  site = Site {
    ..self,
    is_apart: @is_apart or not is_ours,
    is_of_part: @is_parts(margin.words, @percent),
  }

  site.margin_of(margin, is_start)
}

fn is_own_subject(word: Token) -> Bool {
  word.text is "we" | "our" | "company" | "group" | "this" | "that"
}

fn Site.margin_of(self, margin: Name, is_start: Bool) -> Ratio? {
  kind = kind_of_margin(margin.words) else ""
  names = profits_for(kind)
  profit = @usable_amounts().last_where(
    named => named.figure.span.start < @percent.span.start
      and is_profit(named.name.words)
      and (kind == "" or names.any(name => named.name.words.ends_with(name)))
  )

  var site = self, part = @operand(profit_label(margin.label), names, is_start), is_whole = true
  if profit is some(named) {
    site.is_of_part = @is_of_part or not is_whole_profit(named.name.words)
    part = site.operand(named.name.label, [named.name.words], is_start)
    is_whole = is_of_whole(named.name.words)
  } else if kind == "" {
    before = try (try @earlier).mentions.last()
    if @sentence.words[0].text is not "this" | "that" or not is_of_whole(before.name.words) {
      return none
    }

    if not is_profit(before.name.words) or before.standing != :value { return none }
    if @period == "" { site.period = copy before.period }
    part = site.operand(before.name.label, [before.name.words], is_start)
  }

  if is_start and @compared_amount() is some(figure) { part.own = figure }
  title = if kind == "" { "{part.label} margin" } else { copy margin.label }
  site.margin(title, part, is_start, is_whole)
}

fn Site.margin(self, title: Str, part: Operand, is_start: Bool, is_whole: Bool) -> Ratio {
  Ratio {
    title,
    percent: @percent,
    part,
    base: @revenue(is_start, is_whole),
    is_start,
    is_of_part: @is_of_part,
  }
}

// The margin that's named around this percentage, and where its words begin.
fn margin_around(words: [Token], at: Int, text: Str) -> (Name, Int)? {
  var first = at, next = at + 1
  if meaning_at(words, at - 1) is :of and words.get(at - 2)?.text == "margin" {
    first = at - 2
    while first > 0 and is_margin_word(singular(words[first - 1].text)) { first -= 1 }
  } else {
    while next < words.size and is_margin_word(singular(words[next].text)) { next += 1 }
    if words.get(next)?.text != "margin" { return none }
    next += 1
  }

  is_introduced = words.get(first - 1) is not some(before)
    or is_pause(before)
    or is_past(before)
    or before.text is "a" | "an" | "(" | "or" | "representing"
  if not is_introduced or not stands_clear(words[next..]) { return none }
  named = words[first..next].filter(word => word.meaning is not :of | :figure(_))
  (try name_of(named, text), first)
}

// Whether the comparison that the percentage is in began with "from".
fn Site.says_from(self) -> Bool {
  cue = @sentence.words[..@at].last_where(word => word.meaning is :from | :versus)
  cue?.meaning is some(:from)
}

// The "$20m" in "versus $20m, a margin of 13%".
fn Site.compared_amount(self) -> Figure? {
  words = @sentence.words[..@at]
  cue = try words.find_last_where(word => word.meaning is :from | :versus)
  :figure(figure) = meaning_at(words, cue + 1) else return none
  if is_amount(figure) { figure } else { none }
}

// The margin of a part of the business only has a base if that's given, as in "on sales of $9m".
fn Site.revenue(self, is_start: Bool, is_whole: Bool) -> Operand {
  given = @nearest(
    named => named.is_base
      and named.is_start == is_start
      and revenue_names.any(name => named.name.words.ends_with(name))
  )
  if given is some(named) {
    return Operand { label: named.name.label, own: named.figure }
  }

  if is_whole {
    @operand("revenue", revenue_names, is_start)
  } else {
    Operand { label: "its revenue" }
  }
}

fn Site.operand(self, label: Str, names: [Text], is_start: Bool, period: Text? = none) -> Operand {
  worded = period else copy @period
  for name in names {
    own = @nearest(
      named => named.name.words == name
        and named.is_start == is_start
        and (named.period == worded or (period is none and (worded == "" or named.is_base)))
    ) else continue
    return Operand { label: own.name.label, own: own.figure }
  }

  is_apart = @is_apart or (is_start and @sentence.has_other_start)
  Operand { label, names: if is_apart { [] } else { names }, period: worded }
}

fn Site.usable_amounts(self) -> [Named] {
  if @is_of_part { @parts_amounts } else { @amounts }
}

// The last that's before the percentage, or else the first that's after it.
fn Site.nearest(self, is_wanted: fn(Named) -> Bool) -> Named? {
  wanted = @usable_amounts().filter(named => is_wanted(named))
  wanted.last_where(named => named.figure.span.start < @percent.span.start) else try wanted.first()
}
