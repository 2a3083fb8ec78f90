import icons { Icon }
import widgets/dialog
import widgets/shortcuts { Command }
import widgets/tabs
import widgets/toasts
import widgets/tooltips
import ./pulls
import ./screens { Screen }
import ./views/conversion { TableScreen }
import ./views/learners { LearnersScreen }
import ./views/marks { MarksScreen }
import ./views/notices { SetAsideNotice, UncheckedNotices }
import ./views/shaping { CurveScreen }
import ./views/terms { ExampleNotice, TermsMenu }
import ./desk

type Shortcut = undo | redo | let_go

const curve_shortcuts = [
  Command { id: Shortcut.undo, label: "Undo", keys: "mod+z" },
  Command { id: Shortcut.redo, label: "Redo", keys: "mod+shift+z" },
  Command { id: Shortcut.let_go, label: "Cancel this pull", keys: "escape" },
]

var listener = shortcuts.Listener()

fn press(event: KeyEvent) {
  if screens.current != :curve { return }
  shortcut = @listener.press(event, curve_shortcuts) else return
  match shortcut {
    :undo => pulls.step_back()
    :redo => pulls.step_forward()
    :let_go => pulls.cancel()
  }
}

view Page() {
  <div class="app" on.keydown={press(event)}>
    <header class="masthead">
      <h1><Icon name={icons.spline}/>"Fair Exam Conversion"</h1>
      <tabs.Tabs
        id="screens"
        aria-label="Steps"
        items={Screen.all}
        selected={screens.current}
        on.select={screens.show(value)}
      >
        view label(tab) { {tab.label} }
      </tabs.Tabs>
      <div class="row end">
        <ExampleNotice/>
        <TermsMenu/>
      </div>
    </header>
    <main>
      <tabs.Panel id="screens" class="stack">
        if desk.is_unreadable {
          <p class="alert danger unreadable">
            "Your saved work couldn't be read, so this is the example."
          </p>
        }
        if screens.current != :marks {
          <UncheckedNotices/>
          <SetAsideNotice/>
        }
        match screens.current {
          :marks => <MarksScreen/>
          :curve => <CurveScreen/>
          :learners => <LearnersScreen/>
          :conversion => <TableScreen/>
        }
      </tabs.Panel>
    </main>
    <dialog.ConfirmDialog/>
    <toasts.ToastList/>
    <tooltips.Tooltips/>
  </div>
}
