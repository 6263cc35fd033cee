// The analyst's draft, and what the page has found in it. Only this file can change the draft.
import json { Json }
import storage
import extra/undo { History }
import ./examples
import ./reading/figure { Zeros }
import ./reading/span { Span }
import ./review/findings { Finding, finding_at, findings_in }
import ./review/replacement { Replacement }

pub const field_id = "commentary"

// Typing is one step to undo, until it pauses for this long.
const typing_pause = 1s

data Version { text: Text, caret: Int? }

data Saved { text: Text = examples.quarter_end, zeros: Zeros = :in_long_numbers }
Saved is Json

live saved = storage.slot("draft", Saved {}, area: :unsent, on.outside_change: forget_history())
pub live text = @saved.value.text
pub live zeros = @saved.value.zeros

// Where the analyst is in the text. Until they go somewhere, the first warning is selected.
var caret: Int? = none

// The words that would change, while the pointer or the focus is on a fix.
pub var previewed: Span? = none

var history = History<Version>.new(max_steps: 200)
var last_typed_at: Moment? = none

pub live findings = findings_in(@text, @zeros)
pub live can_undo = @history.can_undo()
pub live can_redo = @history.can_redo()

pub live selected: Int? = match @caret {
  some(caret) => finding_at(@findings, caret)
  none => @findings.find_where(finding => finding.status() == :flagged)
}

pub fn set_zeros(zeros: Zeros) { @saved.change(it => it.zeros = zeros) }

pub fn move_caret(caret: Int) { @caret = caret }

// Selects a finding, and brings its sentence into view.
pub fn go_to(finding: Finding) {
  @caret = finding.span().start
  Window.scroll_into_view("run-{finding.span().start}")
}

// After the last warning comes the first again.
pub fn go_to_next_warning() {
  warnings = @findings.filter(finding => finding.status() == :flagged)
  here = @selected.map(index => @findings[index].span().start) else @caret else -1
  go_to(
    warnings.first_where(finding => finding.span().start > here) else warnings.first() else return
  )
}

pub fn preview(span: Span?) { @previewed = span }

pub fn type_text(typed: Str, caret: Int) {
  now = Clock.now()
  if @last_typed_at is not some(last) or now - last >= typing_pause { @history.record(current()) }
  show(Version { text: typed, caret })
  @last_typed_at = now
}

pub fn apply_fix(finding: Finding, replacement: Replacement) {
  if not @findings.has(finding) { return }
  mended =
    Replacement { ..replacement, at: finding.offset + replacement.at }.applied_to(@text) else return
  @history.record(Version { text: @text, caret: finding.span().start })
  show(Version { text: mended, caret: none })
  go_to(finding)
}

pub fn start_over(text: Str) {
  @history.record(current())
  show(Version { text, caret: none })
}

pub fn undo() {
  var version = current()
  if @history.undo(edit version) { show(version) }
}

pub fn redo() {
  var version = current()
  if @history.redo(edit version) { show(version) }
}

// A browser sends the caret to the end when code replaces a field's text.
pub fn restore_caret() {
  Window.place_caret(field_id, @text.first_bytes(@caret else 0))
}

fn current() -> Version { Version { text: @text, caret: @caret } }

fn show(version: Version) {
  @saved.change(it => it.text = copy version.text)
  @caret = version.caret
  @previewed = none
  @last_typed_at = none
}

// After another tab has changed the draft, an Undo here would erase its work.
fn forget_history() {
  @history.clear()
  @last_typed_at = none
  @previewed = none
}
