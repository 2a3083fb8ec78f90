// The chart, on which the teacher's curve lies over the estimate.
import ../desk
import ./chart_layers { Axes, Boundaries, EstimateBand, LearnerDots, LevelZones }
import ./frame { Frame, height }

// A phone gets a narrower drawing, so that its labels aren't shrunk out of sight.
fn drawing_width() -> F64 {
  if Window.size().0 < 640 { 390.0 } else { 900.0 }
}

pub view Chart() {
  var width = drawing_width()
  live frame = Frame { width: @width, full_marks: desk.curve.full_marks() }

  task follow_window {
    loop {
      await Window.wait_for(["resize"])
      @width = drawing_width()
    }
  }

  <svg class="chart" viewBox="0 0 {@width} {height}" role="group" aria-label="Conversion curve">
    <LevelZones frame={@frame}/>
    if desk.advice is some(advice) { <EstimateBand frame={@frame} advice={advice}/> }
    <Axes frame={@frame}/>
    <Boundaries frame={@frame} curve={desk.curve}/>
    <LearnerDots frame={@frame} curve={desk.curve}/>
    <polyline class="curve" points={@frame.line(desk.curve)}/>
  </svg>
}

pub view Legend() {
  <ul class="legend">
    <li class="for-curve">"Your conversion"</li>
    <li class="for-band">"Same standard as last term, with its 90% band"</li>
    <li class="for-thin">"Too few learners to trust"</li>
  </ul>
}
