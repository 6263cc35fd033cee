// Offers a proposal only after making it on a copy of the passage, and checking that afresh.
import ../reading/figure { Figure, Zeros }
import ../reading/statement { Role, Statement }
import ./check { Check, checks_in }
import ./list_proposals { list_proposals_for }
import ./proposals { Proposal, Suspect, proposals_for }
import ./readings { stages_passed }

// A fix that isn't `enough` clears its warning, but leaves another.
pub data Fix { proposal: Proposal, is_enough: Bool }

// The fixes for the passage's statement at this position, with at most one for each suspect.
pub fn fixes_for(passage: Str, position: Int, zeros: Zeros) -> List<Fix> {
  checks = checks_in(passage, zeros)
  check = checks[position]
  if is_settled(check) { return [] }
  var fixes = List<Fix>()
  for proposal in list_proposals_for(check, passage) + proposals_for(check, passage) {
    if fixes.any(fix => fix.proposal.suspect == proposal.suspect) { continue }
    mended = proposal.replacement.applied_to(passage) else panic("it was made for this passage")
    rechecks = checks_in(mended, zeros)

    // A new word can join two statements into one, so this one is found by where it was.
    after = rechecks.last_where(
      recheck => recheck.statement.span.touches(check.statement.span.start)
    ) else continue
    if is_improved(check, after, proposal.suspect)
        and keeps_the_rest(check.statement, passage, after.statement, mended, proposal.suspect) {
      // Two statements can share a figure, so mending one may break the other.
      fixes.push(Fix { proposal, is_enough: unsettled(rechecks) < unsettled(checks) })
    }
  }

  fixes.sorted_by(fix => not fix.is_enough)
}

fn is_improved(before: Check, after: Check, suspect: Suspect) -> Bool {
  // A warning mustn't go just because one of the figures can no longer be read.
  has_its_figures = after.statement.figures().size >= before.statement.figures().size
  progress(after) > progress(before) and (has_its_figures or suspect == :vast_percent)
}

// A figure can change without being touched. In "from $900 to $800 million", an end of "$1.4
// billion" would leave the start in dollars.
fn keeps_the_rest(
  before: Statement,
  passage: Str,
  after: Statement,
  mended: Str,
  suspect: Suspect,
) -> Bool {
  before.figures().all(
    ((role, figure)) => may_change(suspect, role, before.percent is not none)
      or (after.figure(role) is some(kept) and is_same(figure, passage, kept, mended))
  )
}

table may_change(suspect: Suspect, role: Role, has_percent: Bool) -> Bool {
  :figure(chosen)        | _              | _     => role == chosen
  :order                 | :start or :end | _     => true
  :unit or :vast_percent | :percent       | _     => true
  :unit                  | :change        | false => true
  _                      | _              | _     => false
}

fn is_same(figure: Figure, passage: Str, kept: Figure, mended: Str) -> Bool {
  kept.span.text_in(mended) == figure.span.text_in(passage)
    and (kept.value, kept.place, kept.unit, kept.hedge)
      == (figure.value, figure.place, figure.unit, figure.hedge)
}

fn unsettled(checks: [Check]) -> Int { checks.count(check => not is_settled(check)) }

fn is_settled(check: Check) -> Bool { check.outcome is :agrees | :word_unchecked | :unchecked }

// How far the statement gets through the checks, in the order that they're made.
fn progress(check: Check) -> (Int, Int) {
  beyond_arithmetic = match check.outcome {
    _ if check.verdict is :conflict(_) => 0
    :flagged(:count) => 1
    :flagged(_) => 0
    :doubt(_) => 2
    :agrees | :word_unchecked | :unchecked => 3
  }

  (stages_passed(check.verdict), beyond_arithmetic)
}
