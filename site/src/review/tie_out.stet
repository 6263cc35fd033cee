// All that's checked across a draft, and not within one statement.
import ../reading/figure { Zeros }
import ../values/outline { Key, Source, outline_of }
import ./groups { Group, amounts_with, groups_of }
import ./shares { ShareCheck, check_share, group_for }

// `keys` has the key of the value that begins at each byte.
pub data TieOut {
  groups: Map<Key, Frozen<Group>>,
  keys: Map<Int, Key>,
  shares: List<ShareCheck>,
  zeros: Zeros,
}

pub fn TieOut.group(self, source: Source) -> Frozen<Group>? { group_for(source, @groups, @zeros) }

pub fn tie_out_of(text: Str, zeros: Zeros) -> TieOut {
  // Every value is in the group for its key, and every share is checked, with the analyst's
  // setting.
  claim every key, group in result.groups {
    group.amounts == amounts_with(key, outline_of(text).values) and group.zeros == zeros
  }

  claim every value in outline_of(text).values { result.groups.has(value.key) }
  claim result.shares
    == outline_of(text).shares.map(share => check_share(share, result.groups, zeros))

  outline = outline_of(text)
  groups = groups_of(outline.values, zeros)
  keys = Map.of(outline.values, value => (value.amount.figure.span.start, value.key))
  TieOut {
    keys,
    zeros,
    shares: outline.shares.map(share => check_share(share, groups, zeros)),
    groups,
  }
}
