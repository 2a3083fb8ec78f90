// The chart, on which the teacher's curve lies over the estimate.
import ../desk
import ../pulls
import ../rules/units { Mark }
import ./chart_layers { Axes, Boundaries, EstimateBand, LearnerDots, LevelZones }
import ./frame { Frame, height }
import ./handles { Handles, Invitation, focus_handle }

// Where a pointer is, in the units of the viewBox.
data Pointer { id: Int = 0, x: F64 = 0.0, y: F64 = 0.0 }

fn Pointer.of(event: PointerEvent, frame: Frame) -> Pointer {
  scale = frame.width / event.width
  Pointer { id: event.id, x: event.x * scale, y: event.y * scale }
}

fn mark_under(event: PointerEvent, frame: Frame) -> Mark? {
  pointer = Pointer.of(event, frame)
  frame.mark_under(desk.curve, pointer.x, pointer.y)
}

fn steps(distance: F64, step: F64) -> Int { (distance / step).round().to_int_clamped(-1000, 1000) }

// A phone gets a narrower drawing, so that its labels aren't shrunk out of sight.
fn drawing_width() -> F64 {
  if Window.size().0 < 640 { 390.0 } else { 900.0 }
}

pub view Chart(edit pointed: Mark?) {
  var width = drawing_width()
  var pressed = Pointer {}
  var is_over_curve = false
  live frame = Frame { width: @width, full_marks: desk.curve.full_marks() }

  task follow_window {
    loop {
      await Window.wait_for(["resize"])
      @width = drawing_width()
    }
  }

  fn press(event: PointerEvent) {
    if event.button != 0 or pulls.grip is not none { return }
    mark = mark_under(event, @frame) else return
    @pressed = Pointer.of(event, @frame)
    pulls.take_hold(mark)
  }

  fn follow(event: PointerEvent) {
    pointer = Pointer.of(event, @frame)
    @pointed = @frame.mark_at(pointer.x)
    @is_over_curve = mark_under(event, @frame) is not none
    if pointer.id != @pressed.id { return }
    marks = steps(pointer.x - @pressed.x, @frame.mark_width())
    pulls.move(marks, steps(@pressed.y - pointer.y, @frame.score_height()))
  }

  fn release(event: PointerEvent) {
    if event.id != @pressed.id { return }
    mark = pulls.grip?.to.mark else return
    pulls.release()
    focus_handle(mark)
  }

  <svg
    class="chart"
    class.can-grab={@is_over_curve}
    class.grabbing={pulls.grip is not none}
    viewBox="0 0 {@width} {height}"
    role="group"
    aria-label="Conversion curve"
    on.pointerdown={press(event)}
    on.pointermove={follow(event)}
    on.pointerleave={@pointed = none}
    on.pointerup={release(event)}
    on.pointercancel={if event.id == @pressed.id { pulls.cancel() }}
    on.dblclick={if mark_under(event, @frame) is some(mark) { pulls.remove_handle(mark) }}
  >
    <LevelZones frame={@frame}/>
    if desk.advice is some(advice) { <EstimateBand frame={@frame} advice={advice}/> }
    <Axes frame={@frame}/>
    <Boundaries frame={@frame} curve={pulls.curve}/>
    <LearnerDots frame={@frame} curve={pulls.curve}/>
    <polyline class="curve" points={@frame.line(pulls.curve)}/>
    <Invitation frame={@frame}/>
    <Handles frame={@frame} pointed={edit @pointed}/>
  </svg>
}

pub view Legend() {
  <ul class="legend">
    <li class="for-curve">"Your conversion"</li>
    <li class="for-band">"Same standard as last term, with its 90% band"</li>
    <li class="for-thin">"Too few learners to trust"</li>
    <li class="for-moved">"Just changed level"</li>
  </ul>
}
