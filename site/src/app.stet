import icons { Icon }
import widgets/shortcuts { Command }
import widgets/tabs
import widgets/toasts
import widgets/tooltips
import ./pulls
import ./views/conversion { TableScreen }
import ./views/learners { LearnersScreen }
import ./views/marks { MarksScreen }
import ./views/shaping { CurveScreen }

table Screen | label: Str {
  marks      | "Marks"
  curve      | "Curve"
  learners   | "Learners"
  conversion | "Table"
}

type Shortcut = undo | redo | let_go

const curve_shortcuts = [
  Command { id: Shortcut.undo, label: "Undo", keys: "mod+z" },
  Command { id: Shortcut.redo, label: "Redo", keys: "mod+shift+z" },
  Command { id: Shortcut.let_go, label: "Cancel this pull", keys: "escape" },
]

var screen = Screen.curve
var listener = shortcuts.Listener()

fn show(next: Screen) {
  pulls.cancel()
  @screen = next
}

fn press(event: KeyEvent) {
  if @screen != :curve { return }
  shortcut = @listener.press(event, curve_shortcuts) else return
  match shortcut {
    :undo => pulls.step_back()
    :redo => pulls.step_forward()
    :let_go => pulls.cancel()
  }
}

view Page() {
  <div class="app" on.keydown={press(event)}>
    <header class="masthead">
      <h1><Icon name={icons.spline}/>"Fair Exam Conversion"</h1>
      <tabs.Tabs
        id="screens"
        aria-label="Steps"
        items={Screen.all}
        selected={@screen}
        on.select={show(value)}
      >
        view label(tab) { {tab.label} }
      </tabs.Tabs>
    </header>
    <main>
      <tabs.Panel id="screens" class="stack">
        match @screen {
          :marks => <MarksScreen on.done={show(:curve)}/>
          :curve => <CurveScreen/>
          :learners => <LearnersScreen/>
          :conversion => <TableScreen/>
        }
      </tabs.Panel>
    </main>
    <toasts.ToastList/>
    <tooltips.Tooltips/>
  </div>
}
