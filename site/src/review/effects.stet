// Works out what a replacement would do, by making it on a copy of its passage.
import ../reading/figure { Figure, Zeros }
import ../reading/statements { Passage }
import ../reading/tokens { tokens_of }
import ../values/layout { lines_of }
import ../values/outline { Amount, Key, Source }
import ./check { checks_in }
import ./groups { Group }
import ./replacement { Replacement }
import ./shares { Fit, ShareCheck, fit_of }
import ./tie_out { TieOut }
import ./tie_working { excerpt }

// The figure that begins `at` this byte would be read as `figure`.
pub data Change { at: Int, figure: Figure }

// It names each of the passage's statements that it would leave `broken`.
pub data Effect { changes: List<Change>, broken: List<Text> }

pub fn effect_of(replacement: Replacement, passage: Str, zeros: Zeros) -> Effect {
  mended = replacement.applied_to(passage) else panic("it was made for this passage")
  (before, after) = (figures_read(passage), figures_read(mended))
  var changes = List<Change>()

  // Only a new cause or words for a vast percentage change their number, and neither is tied.
  if before.size == after.size {
    for index, figure in before {
      if not is_same_value(figure, after[index]) {
        changes.push(Change { at: figure.span.start, figure: copy after[index] })
      }
    }
  }

  Effect { changes, broken: broken_statements(passage, mended, zeros) }
}

// Every figure in a passage, with any scale or sign that it gets from the words around it.
pub fn figures_read(passage: Str) -> List<Figure> {
  levels = Passage(passage).statements().filter_map(statement => statement.start)
    + lines_of(passage)
      .flat_map(line => line.mentions)
      .flat_map(mention => [mention.start, mention.end].filter_map(level => level))
  tokens_of(passage).filter_map(token => {
    :figure(figure) = token.meaning else return none
    some(levels.last_where(level => level.span == figure.span) else figure)
  })
}

pub fn is_same_value(first: Figure, second: Figure) -> Bool {
  (first.value, first.place, first.sign, first.hedge, first.unit, first.currency)
    == (second.value, second.place, second.sign, second.hedge, second.unit, second.currency)
}

fn broken_statements(passage: Str, mended: Str, zeros: Zeros) -> List<Text> {
  (checks, rechecks) = (checks_in(passage, zeros), checks_in(mended, zeros))
  var broken = List<Text>()
  for index, check in checks {
    if check.outcome == :agrees
        and rechecks.get(index)?.outcome is some(:flagged(_) | :doubt(_) | :scale_unclear) {
      broken.push(excerpt(check.statement.span.text_in(passage)))
    }
  }

  broken
}

// The changes in a passage that's `offset` into the draft, and the groups as they'd then be.
pub data Revision { changes: List<Change>, groups: Map<Key, Frozen<Group>> }

pub fn Effect.revision(self, offset: Int, tie_out: TieOut) -> Revision {
  changes = @changes.map(change => Change { ..change, at: change.at + offset })
  var groups = Map<Key, Frozen<Group>>()
  for change in changes {
    key = tie_out.keys.get(change.at) else continue
    groups[key] = Frozen.of(
      Group(tie_out.groups[key].amounts.map(amount => revised(amount, changes)), tie_out.zeros)
    )
  }

  Revision { changes, groups }
}

fn revised(amount: Amount, changes: [Change]) -> Amount {
  change = changes.first_where(it => it.at == amount.figure.span.start) else return amount
  Amount { ..amount, figure: change.figure }
}

pub fn Revision.fit(self, check: ShareCheck, tie_out: TieOut) -> Fit {
  fit_of(
    revised(check.share.percent, @changes).figure,
    @group_for(check.share.part, tie_out),
    @group_for(check.share.base, tie_out),
    tie_out.zeros,
  )
}

// If values that agreed would come to clash, a share still fits those that didn't change.
fn Revision.may_upset(self, source: Source, tie_out: TieOut) -> Bool {
  match source {
    :own(amount) => @changes.any(change => change.at == amount.figure.span.start)
    :tied(key) =>
      @groups.get(key) is some(group) and (not group.is_clash or tie_out.groups[key].is_clash)
    :missing(_) => false
  }
}

fn Revision.group_for(self, source: Source, tie_out: TieOut) -> Frozen<Group>? {
  match source {
    :own(amount) => Frozen.of(Group([revised(amount, @changes)], tie_out.zeros))
    :tied(key) if @groups.get(key) is some(group) => group
    else => tie_out.group(source)
  }
}

// Names the tied values and the shares that add up now, and then wouldn't.
pub fn Revision.broken(self, tie_out: TieOut) -> List<Text> {
  var broken = List<Text>()
  for key, group in @groups {
    if group.is_clash and not tie_out.groups[key].is_clash {
      broken.push(
        "its match with the other {if group.amounts.size > 2 { "values" } else { "value" }}"
      )
    }
  }

  for check in tie_out.shares {
    share = check.share
    if check.fit == :agrees
        and (@changes.any(change => change.at == share.percent.figure.span.start)
          or @may_upset(share.part, tie_out)
          or @may_upset(share.base, tie_out))
        and @fit(check, tie_out) == :off {
      broken.push("“{share.title}”")
    }
  }

  broken
}

// What an offer says of all that it would break, if there's anything.
pub fn warning_of(broken: [Text]) -> Text? {
  match broken {
    [] => none
    [only] => "Would break {only}"
    [first, second] => "Would break {first} and {second}"
    else => "Would break {broken[0]} and {broken.size - 1} more"
  }
}
