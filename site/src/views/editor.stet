// A textarea can't style its own text, so the marks are drawn on a copy that lies just behind it.
import browser
import ../draft
import ../review/marks { runs_of }

pub view Editor() {
  <div class="desk">
    <div class="sheet">
      <Marks/>
      <textarea
        id={draft.field_id}
        aria-label="Commentary"
        placeholder="Write or paste your commentary, such as “Revenue rose 12% to $4.6 million from $4.1 million.”"
        spellcheck="false"
        value={draft.text}
        on.input={draft.type_text(value, event.selection?.1 else value.size)}
        on.keyup={if event.selection is some((start, _)) { draft.move_caret(start) }}
        on.beforeinput={redirect_undo(event)}
        on.mouseup={follow_click()}
      ></textarea>
    </div>
  </div>
}

// A click's event doesn't say where the caret is, and the browser counts in UTF-16.
fn follow_click() {
  field = document.get_element_by_id(draft.field_id)?.as<HTMLTextAreaElement>() else return
  draft.click_at(String.slice(draft.text, 0, field.selection_start).size)
}

// The browser's own Undo, in its menus, knows nothing of the fixes.
fn redirect_undo(event: TextEvent) {
  match event.input_type {
    "historyUndo" => draft.undo()
    "historyRedo" => draft.redo()
    else => return
  }

  event.prevent_default()
  draft.restore_caret()
}

view Marks() {
  live runs = runs_of(draft.text, draft.cards, draft.statuses, draft.tie_out)

  <div class="marks" aria-hidden="true">
    for index, run in @runs key index {
      is_tied = draft.tied_figures.has(run.start)
      is_selected = is_tied or (run.card is not none and run.card == draft.selected)
      <span
        id={if is_selected { some("run-{run.start}") } else { none }}
        data-mark={run.mark.name}
        data-status={run.status?.name}
        class.selected={is_selected}
        class.visited={is_tied and draft.visited == run.start}
        class.previewed={
          draft.previewed is some(span)
            and span.start < run.start + run.text.size
            and run.start < span.end
        }
      >
        {run.text}
      </span>
    }
  </div>
}
