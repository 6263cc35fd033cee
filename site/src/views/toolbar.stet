import browser
import icons { Icon }
import widgets/dialog
import widgets/menus
import widgets/toasts
import ../draft
import ../examples { Example }
import ./guide { Guide }

pub view Toolbar() {
  <div class="toolbar">
    <button
      class="ghost icon"
      aria-label="Undo"
      data-tip="Undo"
      disabled={not draft.can_undo}
      on.click={draft.undo()}
    >
      <Icon name={icons.undo_2}/>
    </button>
    <button
      class="ghost icon"
      aria-label="Redo"
      data-tip="Redo"
      disabled={not draft.can_redo}
      on.click={draft.redo()}
    >
      <Icon name={icons.redo_2}/>
    </button>
    <Guide/>
    <menus.Menu class="ghost" aria-label="New">
      view label() {
        <Icon name={icons.file_plus}/><span class="wide-only">"New"</span>
      }
      <menus.MenuItem on.click={start_over("")}>"Blank page"</menus.MenuItem>
      for example in Example.all {
        <menus.MenuItem on.click={start_over(example.text)}>
          "Example: {example.title}"
        </menus.MenuItem>
      }
    </menus.Menu>
    <button
      class="primary"
      aria-label="Copy text"
      disabled={draft.text.is_blank()}
      on.click={copy_text()}
    >
      <Icon name={icons.clipboard_copy}/><span class="wide-only">"Copy text"</span>
    </button>
  </div>
}

action start_over(text: Text) {
  skip if running

  is_own_work = not draft.text.is_blank() and Example.all.all(example => example.text != draft.text)
  if is_own_work {
    detail = "Undo can bring it back until you leave or reload this page."
    if not await dialog.confirm(
      "Replace your draft?",
      detail: detail,
      accept: "Replace",
      is_destructive: true,
    ) {
      return
    }
  }

  draft.start_over(text)
  if text == "" { Window.focus(draft.field_id) }
}

action copy_text() {
  skip if running

  warnings = draft.statuses.count(status => status == :flagged)
  if not await Clipboard.write(draft.text) {
    toasts.show("This browser wouldn’t copy it.", kind: :error)
  } else if warnings > 0 {
    toasts.show(
      "Copied, with {warnings.with_noun("warning", "warnings")} still open.",
      kind: :warning,
    )
  } else {
    toasts.show("Copied.", kind: :success)
  }
}
