// Groups the values that are tied, and finds those that can't be equal.
import ../arithmetic/rounded { Range, Rounded }
import ../arithmetic/sameness { common_range, could_be_equal }
import ../reading/figure { Figure, Zeros }
import ../values/outline { Amount, Key, Value }
import ./meaning { stands_for }

// Tied values, in the order of the draft.
pub data Group { key: Key, amounts: List<Amount> }

pub fn groups_of(values: [Value]) -> Map<Key, List<Amount>> {
  // A group has every value with its name, unit, currency, section and period, and no other.
  claim every key, amounts in result {
    amounts == amounts_with(key, values) and not amounts.is_empty()
  }

  claim every value in values { result.has(value.key) }

  var groups = Map<Key, List<Amount>>()
  for value in values { groups.get_or_insert(value.key, []).push(value.amount) }
  groups
}

pub spec fn amounts_with(key: Key, values: [Value]) -> [Amount] {
  values.filter(value => value.key == key).map(value => value.amount)
}

// The groups that get a "Two values" card.
pub fn clashes_in(groups: Map<Key, List<Amount>>, zeros: Zeros) -> List<Group> {
  var clashes = List<Group>()
  for key, amounts in groups {
    if is_clash(amounts, zeros) { clashes.push(Group { key, amounts }) }
  }

  clashes
}

pub fn is_clash(amounts: [Amount], zeros: Zeros) -> Bool {
  claim result == not could_be_equal(ranges_of(amounts, zeros))

  amounts.size > 1 and common_range(ranges_of(amounts, zeros)) is none
}

pub fn ranges_of(amounts: [Amount], zeros: Zeros) -> List<Range> {
  amounts.map(amount => value_of(amount.figure, zeros).range)
}

pub fn value_of(figure: Figure, zeros: Zeros) -> Rounded {
  claim stands_for(figure, true, :as_written, zeros, result)

  if figure.sign == :minus { figure.size(zeros).negated() } else { figure.size(zeros) }
}
