import icons { Icon }
import ../draft

pub view Toolbar() {
  <div class="toolbar">
    <button
      class="ghost icon"
      aria-label="Undo"
      data-tip="Undo"
      disabled={not draft.can_undo}
      on.click={draft.undo()}
    >
      <Icon name={icons.undo_2}/>
    </button>
    <button
      class="ghost icon"
      aria-label="Redo"
      data-tip="Redo"
      disabled={not draft.can_redo}
      on.click={draft.redo()}
    >
      <Icon name={icons.redo_2}/>
    </button>
  </div>
}
