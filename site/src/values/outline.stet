// Gathers a draft's values, each with all that has to match for another to be tied to it.
import ../reading/figure { Figure }
import ../reading/span { Span }
import ../reading/units { Unit }
import ./layout { Line, lines_of }
import ./sections { sections_of }

// Starts are only tied to starts.
pub data Place { section: Int, period: Text, is_start: Bool }

pub data Key { name: Text, unit: Unit, currency: Text, place: Place }

// A figure in the draft, with what it's called and the sentence that it's in.
pub data Amount { label: Text, figure: Figure, sentence: Span }

pub data Value { key: Key, amount: Amount }

pub data Outline { values: List<Value> }

// The `period` is that of its first value. It `has_moved_on` once a value has had another.
data Section { period: Text? = none, has_moved_on: Bool = false, comparisons: Set<Text> = Set() }

pub fn outline_of(text: Str) -> Outline {
  lines = lines_of(text)
  numbers = sections_of(lines)
  var sections = Map<Int, Section>(), values = List<Value>()
  for index, line in lines {
    edit section = sections.get_or_insert(numbers[index], Section {})
    for comparison in line.sentence.comparisons { section.comparisons.add(comparison) }
    values.append(section.values_in(line, numbers[index]))
  }

  values.retain(
    value => not value.key.place.is_start or sections[value.key.place.section].comparisons.size <= 1
  )
  Outline { values }
}

fn Section.values_in(edit self, line: Line, section: Int) -> List<Value> {
  var values = List<Value>()
  for mention in line.mentions {
    if line.is_cause or not mention.is_value(line.sentence) { continue }
    @note_period(mention.period)
    period = @period_for(mention.period) else continue
    for (is_start, level) in [(false, mention.end), (true, mention.start)] {
      figure = level else continue
      values.push(Value {
        key: Key {
          name: copy mention.name.words,
          unit: figure.unit,
          currency: copy figure.currency,
          place: Place { section, period: copy period, is_start },
        },
        amount: Amount { label: copy mention.name.label, figure, sentence: line.sentence.span },
      })
    }
  }

  values
}

fn Section.note_period(edit self, worded: Str) {
  if @period is some(first) {
    if worded != "" and worded != first { @has_moved_on = true }
  } else {
    @period = worded
  }
}

// It's none if there's no telling which period is meant.
fn Section.period_for(self, worded: Str) -> Text? {
  if worded != "" { return worded }
  if @has_moved_on { none } else { @period else "" }
}
