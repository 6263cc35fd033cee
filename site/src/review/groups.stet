// Groups the values that are tied, and sees whether they could be equal.
import ../arithmetic/rounded { Range, Rounded }
import ../arithmetic/sameness { Fraction, common_range, could_be_equal, is_within, is_within_all }
import ../reading/figure { Figure, Zeros }
import ../values/outline { Amount, Key, Value }
import ./meaning { stands_for }

// Amounts that are taken for one thing, in the order of the draft. Its `options` are what that
// thing could be: the one range that they have in common, or each of their own if it `is_clash`.
pub type Group {
  pub readonly amounts: List<Amount>,
  pub readonly zeros: Zeros,
  pub readonly is_clash: Bool,
  pub readonly options: List<Range>,
}
  claim not @amounts.is_empty() and not @options.is_empty()

  // Tied values clash just when they can't be equal before rounding.
  claim @is_clash == not could_be_equal(ranges_of(@amounts, @zeros))

  claim every exact: Fraction {
    (any option in @options { is_within(exact, option) })
      == may_stand_for(exact, ranges_of(@amounts, @zeros))
  }

// Figures that agree all stand for one value. If they clash, any of them may be the right one.
pub spec fn may_stand_for(exact: Fraction, ranges: [Range]) -> Bool {
  if could_be_equal(ranges) {
    is_within_all(exact, ranges)
  } else {
    any range in ranges { is_within(exact, range) }
  }
}

pub fn Group.new(amounts: [Amount], zeros: Zeros) -> Group {
  require not amounts.is_empty()
  claim result.amounts == amounts and result.zeros == zeros

  ranges = ranges_of(amounts, zeros)
  if common_range(ranges) is some(common) {
    Group { amounts, zeros, is_clash: false, options: [common] }
  } else {
    Group { amounts, zeros, is_clash: true, options: ranges }
  }
}

// Every share of a measure looks up its group, so they're frozen to save copying them.
pub fn groups_of(values: [Value], zeros: Zeros) -> Map<Key, Frozen<Group>> {
  // A group has every value with its name, unit, currency, section and period, and no other.
  claim every key, group in result {
    group.amounts == amounts_with(key, values) and group.zeros == zeros
  }

  claim every value in values { result.has(value.key) }

  var groups = Map<Key, Frozen<Group>>()
  for key, tied in values.group_by(value => value.key) {
    groups[key] = Frozen.of(Group(tied.map(value => value.amount), zeros))
  }

  groups
}

pub spec fn amounts_with(key: Key, values: [Value]) -> [Amount] {
  values.filter(value => value.key == key).map(value => value.amount)
}

pub fn ranges_of(amounts: [Amount], zeros: Zeros) -> List<Range> {
  amounts.map(amount => value_of(amount.figure, zeros).range)
}

pub fn value_of(figure: Figure, zeros: Zeros) -> Rounded {
  claim stands_for(figure, true, :as_written, zeros, result)

  if figure.sign == :minus { figure.size(zeros).negated() } else { figure.size(zeros) }
}
