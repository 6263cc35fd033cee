import extra/panes { Pane, Panes }
import widgets/dialog
import widgets/shortcuts { Command }
import widgets/toasts
import widgets/tooltips
import ./draft
import ./views/choices
import ./views/editor { Editor }
import ./views/review { Review }
import ./views/toolbar { Toolbar }

// The draft is only written by typing, by a fix, by New, and by Undo or Redo. Checking and looking
// never change it, and what's set aside is saved without touching it.
claim never uses Storage.set except [draft.show, draft.set_zeros, draft.save_asides]

claim never uses draft.show except [
  draft.type_text,
  draft.apply_fix,
  draft.start_over,
  draft.undo,
  draft.redo,
]

claim never uses draft.type_text except [Editor]
claim never uses draft.start_over except [Toolbar]

// A fix is only made by its own button.
claim never uses draft.apply_fix except [choices.Choice]

// A card is only set aside or brought back by its own button too.
claim never uses draft.save_asides except [review.AsideButton]

const side_by_side = [
  Pane { label: "Draft", least: 360 },
  Pane { label: "Review", size: 460, least: 340 },
]

const stacked = [Pane { label: "Draft", least: 120 }, Pane { label: "Review", least: 48 }]

type Shortcut = undo | redo

const commands = [
  Command { id: Shortcut.undo, label: "Undo", keys: "mod+z" },
  Command { id: Shortcut.redo, label: "Redo", keys: "mod+shift+z" },
  Command { id: Shortcut.redo, label: "Redo", keys: "mod+y" },
]

var listener = shortcuts.Listener()
var is_narrow = false

task follow_width {
  loop {
    @is_narrow = Window.matches_media("(max-width: 820px)")
    await Window.wait_for(["resize"])
  }
}

fn press(event: KeyEvent) {
  // The page has its own history, so these keys are taken from the textarea too.
  shortcut = @listener.press(KeyEvent { ..event, in_text_field: false }, commands) else return
  if shortcut == :undo { draft.undo() } else { draft.redo() }
  if event.in_text_field { draft.restore_caret() }
}

view Page() {
  <div class="app" on.keydown={press(event)}>
    <header>
      <h1>"Commentary That " <span>"Adds Up"</span></h1>
      <p class="muted tagline">
        "Type or paste below, and it checks the arithmetic in and between sentences."
      </p>
      <Toolbar/>
    </header>
    <main>
      <Panes panes={if @is_narrow { stacked } else { side_by_side }} is_stacked={@is_narrow}>
        view pane(index) {
          if index == 0 { <Editor/> } else { <Review/> }
        }
      </Panes>
    </main>
    <tooltips.Tooltips/>
    <toasts.ToastList/>
    <dialog.ConfirmDialog/>
  </div>
}
