// Gathers a draft's values, each with all that has to match for another to be tied to it, and
// finds the amounts for its shares.
import ../reading/figure { Figure }
import ../reading/span { Span }
import ../reading/units { Unit }
import ./layout { Line, lines_of }
import ./ratios { Operand, Ratio, ratios_in }
import ./sections { sections_of }

// Starts are only tied to starts.
pub data Place { section: Int, period: Text, is_start: Bool }

pub data Key { name: Text, unit: Unit, currency: Text, place: Place }

// A figure in the draft, with what it's called and the sentence that it's in.
pub data Amount { label: Text, figure: Figure, sentence: Span }

pub data Value { key: Key, amount: Amount }

// Where a share gets one of its amounts. One that's `missing` has the name that was looked for.
pub type Source = own(Amount) | tied(Key) | missing(Text)

// One that `is_of_part` is the margin of a part of the business, or of someone else.
pub data Share {
  title: Text,
  percent: Amount,
  part: Source,
  base: Source,
  is_start: Bool,
  is_of_part: Bool,
}

pub data Outline { values: List<Value>, shares: List<Share> }

// A ratio may use later values, so it waits until they've all been found.
data Waiting { ratio: Ratio, sentence: Span, section: Int, has_moved_on: Bool }

// The `period` is that of its first value. It `has_moved_on` once a value has had another.
data Section { period: Text? = none, has_moved_on: Bool = false, comparisons: Set<Text> = Set() }

pub fn outline_of(text: Str) -> Outline {
  // A part's margin is never held to tied values.
  claim every share in result.shares {
    if share.is_of_part { share.part is not :tied(_) and share.base is not :tied(_) }
  }

  lines = lines_of(text)
  numbers = sections_of(lines)
  var sections = Map<Int, Section>(), values = List<Value>(), waiting = List<Waiting>()
  for index, line in lines {
    edit section = sections.get_or_insert(numbers[index], Section {})
    for comparison in line.sentence.comparisons { section.comparisons.add(comparison) }
    values.append(section.values_in(line, numbers[index]))
    earlier: read Line? = if line.starts_paragraph { none } else { lines.get(index - 1) }
    for ratio in ratios_in(line.sentence, line.mentions, earlier, text) {
      waiting.push(Waiting {
        ratio,
        sentence: line.sentence.span,
        section: numbers[index],
        has_moved_on: section.has_moved_on,
      })
    }
  }

  values.retain(
    value => not value.key.place.is_start or sections[value.key.place.section].comparisons.size <= 1
  )
  var keys = Map<(Text, Place), Set<Key>>()
  for value in values {
    keys.get_or_insert((value.key.name, value.key.place), Set()).add(value.key)
  }

  shares = waiting.map(
    it => it.share(
      Section { period: sections[it.section].period, has_moved_on: it.has_moved_on },
      keys,
    )
  )
  Outline { values, shares }
}

// Its two amounts have to be in one unit and currency.
fn Waiting.share(self, section: Section, keys: Map<(Text, Place), Set<Key>>) -> Share {
  (parts, bases) = (@sources(@ratio.part, section, keys), @sources(@ratio.base, section, keys))
  part = parts.first_where(source => bases.any(base => is_like(source, base)))
    else parts.first()
    else :missing(@ratio.part.label)
  Share {
    title: @ratio.title,
    percent: Amount { label: @ratio.title, figure: @ratio.percent, sentence: @sentence },
    base: bases.first_where(base => parts.is_empty() or is_like(part, base))
      else :missing(@ratio.base.label),
    part,
    is_start: @ratio.is_start,
    is_of_part: @ratio.is_of_part,
  }
}

fn Waiting.sources(
  self,
  operand: Operand,
  section: Section,
  keys: Map<(Text, Place), Set<Key>>,
) -> List<Source> {
  if operand.own is some(figure) {
    return [:own(Amount { label: operand.label, figure, sentence: @sentence })]
  }

  if @ratio.is_of_part { return [] }
  period = section.period_for(operand.period) else return []
  place = Place { section: @section, period, is_start: @ratio.is_start }
  var sources = List<Source>()
  for name in operand.names {
    for key in keys.get((name, place)) else continue {
      if key.unit is :money | :count { sources.push(:tied(key)) }
    }
  }

  sources
}

fn is_like(first: Source, second: Source) -> Bool { first.units() == second.units() }

fn Source.units(self) -> (Unit, Text)? {
  match self {
    :own(amount) => (amount.figure.unit, amount.figure.currency)
    :tied(key) => (key.unit, key.currency)
    :missing(_) => none
  }
}

fn Section.values_in(edit self, line: Line, section: Int) -> List<Value> {
  var values = List<Value>()
  for mention in line.mentions {
    if line.is_cause or not mention.is_value(line.sentence) { continue }
    @note_period(mention.period)
    if mention.is_of_part { continue }
    period = @period_for(mention.period) else continue
    for (is_start, level) in [(false, mention.end), (true, mention.start)] {
      figure = level else continue
      values.push(Value {
        key: Key {
          name: copy mention.name.words,
          unit: figure.unit,
          currency: copy figure.currency,
          place: Place { section, period: copy period, is_start },
        },
        amount: Amount { label: copy mention.name.label, figure, sentence: line.sentence.span },
      })
    }
  }

  values
}

fn Section.note_period(edit self, worded: Str) {
  if @period is some(first) {
    if worded != "" and worded != first { @has_moved_on = true }
  } else {
    @period = worded
  }
}

// It's none if there's no telling which period is meant.
fn Section.period_for(self, worded: Str) -> Text? {
  if worded != "" { return worded }
  if @has_moved_on { none } else { @period else "" }
}
