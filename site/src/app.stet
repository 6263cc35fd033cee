import extra/panes { Pane, Panes }
import ./views/editor { Editor }
import ./views/review { Review }

const side_by_side = [
  Pane { label: "Draft", least: 360 },
  Pane { label: "Review", size: 460, least: 340 },
]

const stacked = [Pane { label: "Draft", least: 120 }, Pane { label: "Review", least: 48 }]

var is_narrow = false

task follow_width {
  loop {
    @is_narrow = Window.matches_media("(max-width: 820px)")
    await Window.wait_for(["resize"])
  }
}

view Page() {
  <div class="app">
    <header><h1>"Commentary That " <span>"Adds Up"</span></h1></header>
    <main>
      <Panes panes={if @is_narrow { stacked } else { side_by_side }} is_stacked={@is_narrow}>
        view pane(index) {
          if index == 0 { <Editor/> } else { <Review/> }
        }
      </Panes>
    </main>
  </div>
}
