import icons { Icon }
import widgets/tabs
import widgets/toasts
import ./views/marks { MarksScreen }
import ./views/shaping { CurveScreen }

table Screen | label: Str {
  marks      | "Marks"
  curve      | "Curve"
}

var screen = Screen.curve

view Page() {
  <div class="app">
    <header class="masthead">
      <h1><Icon name={icons.spline}/>"Fair Exam Conversion"</h1>
      <tabs.Tabs
        id="screens"
        aria-label="Steps"
        items={Screen.all}
        selected={@screen}
        on.select={@screen = value}
      >
        view label(tab) { {tab.label} }
      </tabs.Tabs>
    </header>
    <main>
      <tabs.Panel id="screens" class="stack">
        match @screen {
          :marks => <MarksScreen on.done={@screen = :curve}/>
          :curve => <CurveScreen/>
        }
      </tabs.Panel>
    </main>
    <toasts.ToastList/>
  </div>
}
