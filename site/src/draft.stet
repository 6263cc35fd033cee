// The analyst's draft, and what the page has found in it. Only this file can change the draft.
import json { Json }
import storage
import extra/undo { History }
import ./examples
import ./reading/figure { Zeros }
import ./reading/span { Span }
import ./review/asides { Aside, carried_over, statuses_of, with_aside, without_aside }
import ./review/cards { Card, card_at, cards_in }
import ./review/findings { findings_in }
import ./review/replacement { Replacement }
import ./review/saved_asides { SavedAside, saved_form, up_to_date }
import ./review/tie_out { tie_out_of }

pub const field_id = "commentary"

// Typing is one step to undo, until it pauses for this long.
const typing_pause = 1s

data Version { text: Text, asides: List<Aside>, caret: Int? }

data Saved {
  text: Text = examples.quarter_end,
  zeros: Zeros = :in_long_numbers,
  asides: List<SavedAside> = [],
}

Saved is Json

live saved = storage.slot("draft", Saved {}, area: :unsent, on.outside_change: forget_history())
pub live text = @saved.value.text
pub live zeros = @saved.value.zeros
live asides = up_to_date(@saved.value.asides, @cards, @text, @zeros)

// Where the analyst is in the text. Until they go somewhere, the first warning is selected.
var caret: Int? = none

// A card that they've opened stays open until they type or move the caret, since several cards can
// have one figure.
var opened: Int? = none

// The words that would change, while the pointer or the focus is on a fix.
pub var previewed: Span? = none

var history = History<Version>.new(max_steps: 200)
var last_typed_at: Moment? = none

pub live findings = findings_in(@text, @zeros)
pub live tie_out = tie_out_of(@text, @zeros)
pub live cards = cards_in(@findings, @tie_out)

// Each card's verdict, unless it has been set aside.
pub live statuses = statuses_of(@cards, @asides, @text)

// Each offer is tried against the rest of the draft at each key. So that many of them can't slow
// typing, the ties after these only make theirs once they're open.
const most_offering = 10

pub live offering: List<Int> = List
  .filled_by(@cards.size, index => Int(index))
  .filter(index => @cards[index] is :tie(_) and @statuses[index] is :flagged | :doubt)
  .first_items(most_offering)

pub live can_undo = @history.can_undo()
pub live can_redo = @history.can_redo()

// A card that's aside stays closed as its sentence is typed in.
pub live selected: Int? = match @caret {
  _ if @opened is some(index) and index < @cards.size => index
  some(caret) if card_at(@cards, caret) is some(index) and @statuses[index] != :aside => index
  some(_) => none
  none => @statuses.find(:flagged)
}

// Where the selected card's figures begin, if it's a tie, and the one that the analyst has gone to.
pub live tied_figures: Set<Int> = match @selected.map(index => @cards[index]) {
  some(:tie(tie)) => Set.of(tie.amounts(@tie_out).map(amount => amount.figure.span.start))
  else => Set()
}

pub live visited: Int? = if @opened is none { none } else { @caret }

pub fn set_zeros(zeros: Zeros) {
  @saved.change(it => it.zeros = zeros)
  @opened = none
}

pub fn move_caret(caret: Int) {
  if @caret != caret { @opened = none }
  @caret = caret
}

pub fn click_at(caret: Int) {
  move_caret(caret)
  if @selected is none { @opened = card_at(@cards, caret) }
}

// Selects a card, and brings its sentence into view.
pub fn open(index: Int) {
  go_to(@cards[index].start())
  @opened = index
}

// Puts the caret at one of the selected card's figures, and keeps that card open.
pub fn go_to_figure(span: Span) {
  @opened = @selected
  @caret = span.start
  Window.focus(field_id)
  restore_caret()
  Window.scroll_into_view("run-{span.start}")
}

fn go_to(caret: Int) {
  @caret = caret
  Window.scroll_into_view("run-{caret}")
}

// After the last warning comes the first again.
pub fn go_to_next_warning() {
  here = @selected.map(index => @cards[index].start()) else @caret else -1
  warnings =
    List.filled_by(@cards.size, index => Int(index)).filter(index => @statuses[index] == :flagged)
  open(
    warnings.first_where(index => @cards[index].start() > here) else warnings.first() else return
  )
}

pub fn set_aside(index: Int) {
  save_asides(with_aside(@asides, @cards[index], @text))
  if @opened == index { @opened = none }
}

pub fn bring_back(index: Int) { save_asides(without_aside(@asides, @cards[index], @text)) }

fn save_asides(entries: [Aside]) {
  @history.record(current())
  @saved.change(it => it.asides = entries.map(saved_form))
  @previewed = none
  @last_typed_at = none
}

pub fn preview(span: Span?) { @previewed = span }

pub fn type_text(typed: Str, caret: Int) {
  now = Clock.now()
  if @last_typed_at is not some(last) or now - last >= typing_pause { @history.record(current()) }
  show(edited(typed, caret))
  @last_typed_at = now
}

// The replacement counts from the start of the draft. The caret goes to the statement that was
// mended, or to the figure if it's one of a tie's.
pub fn apply_fix(card: Card, replacement: Replacement) {
  if not @cards.has(card) { return }
  mended = replacement.applied_to(@text) else return
  place = if card is :statement(_) { card.start() } else { replacement.at }
  @history.record(Version { ..current(), caret: place })
  show(edited(mended, none))
  go_to(place)
}

pub fn start_over(text: Str) {
  @history.record(current())
  show(Version { text, asides: [], caret: none })
}

pub fn undo() {
  var version = current()
  if @history.undo(edit version) { show(version) }
}

pub fn redo() {
  var version = current()
  if @history.redo(edit version) { show(version) }
}

// A browser sends the caret to the end when code replaces a field's text.
pub fn restore_caret() {
  Window.place_caret(field_id, @text.first_bytes(@caret else 0))
}

fn current() -> Version { Version { text: @text, asides: @asides, caret: @caret } }

fn edited(after: Str, caret: Int?) -> Version {
  Version { text: after, asides: carried_over(@asides, @cards, @text, after, caret), caret }
}

fn show(version: Version) {
  @saved.change(it => {
    it.text = copy version.text
    it.asides = version.asides.map(saved_form)
  })

  @caret = version.caret
  @opened = none
  @previewed = none
  @last_typed_at = none
}

// After another tab has changed the draft, an Undo here would erase its work.
fn forget_history() {
  @history.clear()
  @opened = none
  @last_typed_at = none
  @previewed = none
}
