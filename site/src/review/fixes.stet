// Offers a proposal only after making it on a copy of the passage, and checking that afresh.
import ../reading/figure { Zeros }
import ./check { Check, checks_in }
import ./list_proposals { list_proposals_for }
import ./proposals { Proposal, proposals_for }
import ./readings { stages_passed }

// A fix that isn't `enough` clears its warning, but leaves another.
pub data Fix { proposal: Proposal, is_enough: Bool }

// The fixes for the passage's statement at this position, with at most one for each suspect.
pub fn fixes_for(passage: Str, position: Int, zeros: Zeros) -> List<Fix> {
  checks = checks_in(passage, zeros)
  check = checks[position]
  if is_settled(check) { return [] }
  var fixes = List<Fix>()
  for proposal in list_proposals_for(check, passage) + proposals_for(check, passage) {
    if fixes.any(fix => fix.proposal.suspect == proposal.suspect) { continue }
    mended = proposal.replacement.applied_to(passage) else panic("it was made for this passage")
    rechecks = checks_in(mended, zeros)
    if is_improved(check, proposal, rechecks) {
      // Two statements can share a figure, so mending one may break the other.
      fixes.push(Fix { proposal, is_enough: unsettled(rechecks) < unsettled(checks) })
    }
  }

  fixes.sorted_by(fix => not fix.is_enough)
}

fn is_improved(before: Check, proposal: Proposal, rechecks: [Check]) -> Bool {
  // A new word can join two statements into one, so this one is found by where it was.
  after = rechecks.last_where(check => check.statement.span.touches(before.statement.span.start))
    else return false

  // A warning mustn't go just because one of the figures can no longer be read.
  has_its_figures = after.statement.figures().size >= before.statement.figures().size
  progress(after) > progress(before) and (has_its_figures or proposal.suspect == :vast_percent)
}

fn unsettled(checks: [Check]) -> Int { checks.count(check => not is_settled(check)) }

fn is_settled(check: Check) -> Bool { check.outcome is :agrees | :word_unchecked | :unchecked }

// How far the statement gets through the checks, in the order that they're made.
fn progress(check: Check) -> (Int, Int) {
  beyond_arithmetic = match check.outcome {
    _ if check.verdict is :conflict(_) => 0
    :flagged(:count) => 1
    :flagged(_) => 0
    :doubt(_) => 2
    :agrees | :word_unchecked | :unchecked => 3
  }

  (stages_passed(check.verdict), beyond_arithmetic)
}
