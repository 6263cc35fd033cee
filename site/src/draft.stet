// The analyst's draft, and what the page has found in it. Only this file can change the draft.
import ./examples
import ./review/findings { finding_at, findings_in }

pub var text = examples.quarter_end

// Where the analyst is in the text. Until they go somewhere, the first warning is selected.
var caret: Int? = none

pub live findings = findings_in(@text, :in_long_numbers)

pub live selected: Int? = match @caret {
  some(caret) => finding_at(@findings, caret)
  none => @findings.find_where(finding => finding.status() == :flagged)
}

pub fn type_text(typed: Str, caret: Int) {
  @text = typed
  @caret = caret
}

pub fn move_caret(caret: Int) { @caret = caret }
