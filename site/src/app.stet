import icons { Icon }
import widgets/toasts
import ./views/marks { MarksScreen }

view Page() {
  <div class="app">
    <header class="masthead">
      <h1><Icon name={icons.spline}/>"Fair Exam Conversion"</h1>
    </header>
    <main class="stack"><MarksScreen/></main>
    <toasts.ToastList/>
  </div>
}
