// Checks a share or a margin against its two amounts.
import ../arithmetic/ratio { Unrounded, could_be_ratio, gives_percent }
import ../arithmetic/sameness { range_around }
import ../reading/figure { Figure, Zeros }
import ../values/outline { Key, Share, Source }
import ./groups { Group, may_stand_for, ranges_of }

pub type Fit = agrees | off | lacks_amount | base_may_be_zero

pub data ShareCheck { share: Share, fit: Fit }

pub fn check_share(share: Share, groups: Map<Key, Frozen<Group>>, zeros: Zeros) -> ShareCheck {
  claim result.share == share
  claim result.fit == fit_of(
    share.percent.figure,
    group_for(share.part, groups, zeros),
    group_for(share.base, groups, zeros),
    zeros,
  )

  (part, base) = (group_for(share.part, groups, zeros), group_for(share.base, groups, zeros))
  ShareCheck { share, fit: fit_of(share.percent.figure, part, base, zeros) }
}

pub fn group_for(source: Source, groups: Map<Key, Frozen<Group>>, zeros: Zeros) -> Frozen<Group>? {
  // A share is held to its own amount, or to the values of just one name, section and period.
  claim match source {
    :own(amount) => result is some(own) and own.amounts == [amount] and own.zeros == zeros
    :tied(key) => result == groups.get(key)
    :missing(_) => result is none
  }

  match source {
    :own(amount) => Frozen.of(Group([amount], zeros))
    :tied(key) => groups.get(key)
    :missing(_) => none
  }
}

pub fn fit_of(percent: Figure, part: Frozen<Group>?, base: Frozen<Group>?, zeros: Zeros) -> Fit {
  // It's checked unless an amount is missing or the base could be zero.
  claim (result == :lacks_amount) == (part is none or base is none)
  claim if part is not none and base is some(bottom) {
    (result == :base_may_be_zero) == may_stand_for(0, 1, ranges_of(bottom.amounts, bottom.zeros))
  }

  // It's then flagged just when no unrounded amounts could give it.
  claim if part is some(top) and base is some(bottom) and result != :base_may_be_zero {
    (result == :agrees)
      == any amounts: Unrounded { could_give(amounts, percent, top.value, bottom.value, zeros) }
  }

  (some(top), some(bottom)) = (part, base) else return :lacks_amount
  if bottom.options.any(option => option.has(0)) { return :base_may_be_zero }
  stated = percent.size(zeros).range

  // Many values may clash, so each part is first tried against a range that takes in every base.
  reach = range_around(bottom.options)
  is_possible = top.options.any(
    above => (reach.has(0) or could_be_ratio(above, reach, stated))
      and bottom.options.any(below => could_be_ratio(above, below, stated))
  )
  if is_possible { :agrees } else { :off }
}

spec fn could_give(
  amounts: Unrounded,
  percent: Figure,
  part: Group,
  base: Group,
  zeros: Zeros,
) -> Bool {
  gives_percent(amounts, percent.size(zeros).range)
    and may_stand_for(amounts.part, amounts.per, ranges_of(part.amounts, part.zeros))
    and may_stand_for(amounts.base, amounts.per, ranges_of(base.amounts, base.zeros))
}
