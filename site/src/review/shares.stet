// Checks a share or a margin against its two amounts.
import ../arithmetic/ratio { Unrounded, could_any_be_ratio, gives_percent }
import ../arithmetic/sameness { Fraction, is_within_all }
import ../reading/figure { Figure, Zeros }
import ../values/outline { Key, Share, Source }
import ./groups { Group, may_stand_for, ranges_of }

pub type Fit = agrees | off | lacks_amount | base_may_be_zero

pub data ShareCheck { share: Share, fit: Fit }

pub fn check_share(share: Share, groups: Map<Key, Frozen<Group>>, zeros: Zeros) -> ShareCheck {
  claim result.share == share
  claim result.fit == fit_of(
    share.percent.figure,
    group_for(share.part, groups, zeros),
    group_for(share.base, groups, zeros),
    zeros,
  )

  (part, base) = (group_for(share.part, groups, zeros), group_for(share.base, groups, zeros))
  ShareCheck { share, fit: fit_of(share.percent.figure, part, base, zeros) }
}

pub fn group_for(source: Source, groups: Map<Key, Frozen<Group>>, zeros: Zeros) -> Frozen<Group>? {
  // A share is held to its own amount, or to the values of just one name, section and period.
  claim match source {
    :own(amount) => result is some(own) and own.amounts == [amount] and own.zeros == zeros
    :tied(key) => result == groups.get(key)
    :missing(_) => result is none
  }

  match source {
    :own(amount) => Frozen.of(Group([amount], zeros))
    :tied(key) => groups.get(key)
    :missing(_) => none
  }
}

pub fn fit_of(percent: Figure, part: Frozen<Group>?, base: Frozen<Group>?, zeros: Zeros) -> Fit {
  // It's checked unless an amount is missing or the base could be zero.
  claim (result == :lacks_amount) == (part is none or base is none)
  claim if part is not none and base is some(bottom) {
    (result == :base_may_be_zero)
      == may_stand_for(Fraction { value: 0, per: 1 }, ranges_of(bottom.amounts, bottom.zeros))
  }

  // It's then flagged just when no unrounded amounts could give it.
  claim if part is some(top) and base is some(bottom) and result != :base_may_be_zero {
    (result == :agrees)
      == any amounts: Unrounded { could_give(amounts, percent, top.value, bottom.value, zeros) }
  }

  // A share that was honestly worked out from the amounts behind the draft's figures is never
  // flagged.
  claim every amounts: Unrounded {
    if part is some(top)
        and base is some(bottom)
        and is_within_all(
          Fraction { value: amounts.part, per: amounts.per },
          ranges_of(top.amounts, top.zeros),
        )
        and is_within_all(
          Fraction { value: amounts.base, per: amounts.per },
          ranges_of(bottom.amounts, bottom.zeros),
        )
        and gives_percent(amounts, percent.size(zeros).range) {
      result != :off
    }
  }

  (some(top), some(bottom)) = (part, base) else return :lacks_amount
  if bottom.options.any(option => option.has(0)) { return :base_may_be_zero }
  if could_any_be_ratio(top.options, bottom.options, percent.size(zeros).range) {
    :agrees
  } else {
    :off
  }
}

spec fn could_give(
  amounts: Unrounded,
  percent: Figure,
  part: Group,
  base: Group,
  zeros: Zeros,
) -> Bool {
  gives_percent(amounts, percent.size(zeros).range)
    and may_stand_for(
      Fraction { value: amounts.part, per: amounts.per },
      ranges_of(part.amounts, part.zeros),
    )
    and may_stand_for(
      Fraction { value: amounts.base, per: amounts.per },
      ranges_of(base.amounts, base.zeros),
    )
}
