// Every statement in a draft, checked.
import ../reading/figure { Zeros }
import ../reading/passages { passages_of }
import ../reading/span { Span }
import ../reading/statement { Role }
import ./check { Check, checks_in }

// The check's spans count from the start of its passage, which is `offset` into the draft.
// `position` is its place among that passage's statements.
pub data Finding { passage: Text, offset: Int, position: Int, check: Check }

// The worst comes first. No check gives `aside`, which is the analyst's own choice.
pub type Status = flagged | doubt | agrees | unchecked | aside

pub fn findings_in(text: Str, zeros: Zeros) -> List<Finding> {
  // Each passage is where its finding says, so a fix lands on the words that it was made for.
  claim every finding in result { is_in_place(finding, text) }

  var findings = List<Finding>()
  for span in passages_of(text) {
    passage = span.text_in(text)
    for position, check in checks_in(passage, zeros) {
      findings.push(Finding { passage, offset: span.start, position, check })
    }
  }

  findings
}

spec fn is_in_place(finding: Finding, text: Str) -> Bool {
  finding.offset >= 0 and appears_at(text.bytes, finding.passage.bytes, finding.offset)
}

pub fn Finding.span(self) -> Span { @check.statement.span.moved(@offset) }

pub fn Finding.status(self) -> Status {
  claim (result == :flagged) == (@check.outcome is :flagged(_))
  claim (result == :agrees) == (@check.outcome is :agrees)

  match @check.outcome {
    :flagged(_) => :flagged
    :doubt(_) | :scale_unclear => :doubt
    :agrees => :agrees
    :word_unchecked | :unchecked => :unchecked
  }
}

// Where each of its figures begins in the draft.
pub fn Finding.figure_starts(self) -> List<Int> {
  @check.statement.figures().map(((_, figure)) => figure.span.start + @offset)
}

// Where its start and its end begin, if it only sets them side by side.
pub fn Finding.compared_figures(self) -> (Int, Int)? {
  statement = @check.statement
  roles: List<Role> = [:change, :percent, :repeat(0), :cause(0)]
  has_more = roles.any(role => statement.figure(role) is not none)
  has_verb = not statement.words.is_empty() or (statement.says_to and statement.says_from)
  if has_more or has_verb or @status() != :unchecked { return none }
  ((try statement.start).span.start + @offset, (try statement.end).span.start + @offset)
}
