// Offers a proposal only after making it on a copy of the passage, and checking that afresh.
import ../arithmetic/verdict { repeats_passed }
import ../reading/figure { Figure, Zeros }
import ../reading/statement { Role, Statement, figure_in }
import ./check { Check, checks_in }
import ./list_proposals { list_proposals_for }
import ./proposals { Proposal, Suspect, is_on_target, proposals_for }
import ./readings { stages_passed }

// A fix that isn't `enough` clears its warning, but leaves another.
pub data Fix { proposal: Proposal, is_enough: Bool }

// The fixes for the passage's statement at this position, with at most one for each suspect.
pub fn fixes_for(passage: Str, position: Int, zeros: Zeros) -> List<Fix> {
  spec statement = checks_in(passage, zeros)[position].statement
  claim every fix in result { is_on_target(fix.proposal, statement) }
  claim every fix in result { leaves_the_rest(fix.proposal, statement, passage, zeros) }

  checks = checks_in(passage, zeros)
  check = checks[position]
  if is_settled(check) { return [] }
  var fixes = List<Fix>()
  for proposal in list_proposals_for(check, passage) + proposals_for(check, passage) {
    invariant every fix in fixes { is_on_target(fix.proposal, check.statement) }
    invariant every fix in fixes {
      leaves_the_rest(fix.proposal, check.statement, passage, zeros)
    }

    if fixes.any(fix => fix.proposal.suspect == proposal.suspect) { continue }
    rechecks = tried(proposal, check, passage, zeros) else continue

    // Two statements can share a figure, so mending one may break the other.
    fixes.push(Fix { proposal, is_enough: unsettled(rechecks) < unsettled(checks) })
  }

  enough_first(fixes)
}

fn enough_first(fixes: [Fix]) -> List<Fix> {
  claim every fix in result { fixes.has(fix) }

  fixes.sorted_by(fix => not fix.is_enough)
}

// Once the proposal is made, each of the statement's figures that the analyst didn't choose is
// still read in the same part, with the same words and the same size. If they chose a unit, even
// that figure keeps its value.
spec fn leaves_the_rest(proposal: Proposal, before: Statement, passage: Str, zeros: Zeros) -> Bool {
  opaque

  if proposal.replacement.applied_to(passage) returns applied {
    applied is some(mended)
      and (if checks_in(mended, zeros) returns rechecks {
        any after in rechecks {
          has_the_rest(before, passage, after.statement, mended, proposal.suspect)
        }
      })
  }
}

spec fn has_the_rest(
  before: Statement,
  passage: Str,
  after: Statement,
  mended: Str,
  suspect: Suspect,
) -> Bool {
  opaque

  after.span.start <= before.span.start <= after.span.end
    and every role: Role {
      is_chosen(role, suspect, before) or is_kept(role, before, passage, after, mended)
    }
    and (suspect != :unit or has_same_number(before, after))
}

// A new unit may give the figure another part, but it's in the same place and has the same value.
spec fn has_same_number(before: Statement, after: Statement) -> Bool {
  chosen = if before.percent is none { before.change } else { before.percent }
  was = chosen else return false
  any role: Role {
    figure_in(after, role) is some(now)
      and now.span.start == was.span.start
      and now.value == was.value
  }
}

spec fn is_chosen(role: Role, suspect: Suspect, statement: Statement) -> Bool {
  suspect == :figure(role) or match role {
    :start | :end => suspect == :order
    :percent => suspect is :unit | :vast_percent
    :change => suspect == :unit and statement.percent is none
    :repeat(_) | :cause(_) => false
  }
}

spec fn is_kept(
  role: Role,
  before: Statement,
  passage: Str,
  after: Statement,
  mended: Str,
) -> Bool {
  was = figure_in(before, role) else return true
  figure_in(after, role) is some(now)
    and words_of(now, mended) is some(words)
    and words_of(was, passage) == some(words)
    and now.value == was.value
    and now.place == was.place
    and now.unit == was.unit
    and now.hedge == was.hedge
}

spec fn words_of(figure: Figure, text: Str) -> [u8]? {
  (start, end) = (figure.span.start, figure.span.end)
  if 0 <= start <= end <= text.size { some(text.bytes[start..end]) } else { none }
}

// The passage's checks once the proposal is made. It's none if that doesn't help, or does harm.
fn tried(proposal: Proposal, check: Check, passage: Str, zeros: Zeros) -> List<Check>? {
  claim if result is not none { leaves_the_rest(proposal, check.statement, passage, zeros) }

  mended = proposal.replacement.applied_to(passage) else panic("it was made for this passage")
  rechecks = checks_in(mended, zeros)

  // A new word can join two statements into one, so this one is found by where it was.
  after =
    try rechecks.last_where(recheck => recheck.statement.span.touches(check.statement.span.start))
  is_good = is_improved(check, after, proposal.suspect)
    and keeps_the_rest(check.statement, passage, after.statement, mended, proposal.suspect)
    and (proposal.suspect != :unit or keeps_the_number(check.statement, after.statement))
  if is_good { rechecks } else { none }
}

fn is_improved(before: Check, after: Check, suspect: Suspect) -> Bool {
  // A warning mustn't go just because one of the figures can no longer be read.
  has_its_figures = after.statement.figures().size >= before.statement.figures().size
  progress(after) > progress(before) and (has_its_figures or suspect == :vast_percent)
}

// A figure can change without being touched. In "from $900 to $800 million", an end of "$1.4
// billion" would leave the start in dollars.
fn keeps_the_rest(
  before: Statement,
  passage: Str,
  after: Statement,
  mended: Str,
  suspect: Suspect,
) -> Bool {
  claim every role: Role {
    if result and not is_chosen(role, suspect, before) {
      is_kept(role, before, passage, after, mended)
    }
  }

  before.figures().all(
    ((role, figure)) => may_change(suspect, role, before.percent is not none)
      or (after.figure(role) is some(kept) and is_same(figure, passage, kept, mended))
  )
}

fn keeps_the_number(before: Statement, after: Statement) -> Bool {
  claim if result { has_same_number(before, after) }

  chosen = before.percent else before.change else return false
  after.figures()
    .any(((_, figure)) => figure.span.start == chosen.span.start and figure.value == chosen.value)
}

table may_change(suspect: Suspect, role: Role, has_percent: Bool) -> Bool {
  :figure(chosen)        | _              | _     => role == chosen
  :order                 | :start or :end | _     => true
  :unit or :vast_percent | :percent       | _     => true
  :unit                  | :change        | false => true
  _                      | _              | _     => false
}

fn is_same(figure: Figure, passage: Str, kept: Figure, mended: Str) -> Bool {
  kept.span.text_in(mended) == figure.span.text_in(passage)
    and (kept.value, kept.place, kept.unit, kept.hedge)
      == (figure.value, figure.place, figure.unit, figure.hedge)
}

fn unsettled(checks: [Check]) -> Int { checks.count(check => not is_settled(check)) }

fn is_settled(check: Check) -> Bool { check.outcome is :agrees | :word_unchecked | :unchecked }

// How far the statement gets through the checks, in the order that they're made.
fn progress(check: Check) -> (Int, Int, Int) {
  beyond_arithmetic = match check.outcome {
    _ if check.verdict is :conflict(_) => 0
    :flagged(:count) => 1
    :flagged(_) => 0
    :doubt(_) | :scale_unclear => 2
    :agrees | :word_unchecked | :unchecked => 3
  }

  repeats = if check.verdict is :conflict(:repeat) { repeats_passed(check.facts) } else { 0 }
  (stages_passed(check.verdict), repeats, beyond_arithmetic)
}
