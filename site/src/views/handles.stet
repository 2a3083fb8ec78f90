// The curve's handles, which the keyboard can move too. The chart itself follows the pointer.
import ../pulls
import ../rules/curve { Handle }
import ../rules/units { Mark, max_score }
import ./frame { Frame }

pub view Handles(frame: Frame, edit pointed: Mark?) {
  // A handle is known by its position, so that it keeps the focus when its mark changes.
  for at, handle in pulls.curve.handles key at {
    <circle
      id="handle-{at}"
      class="handle"
      class.held={pulls.grip?.to == handle}
      cx={frame.x(handle.mark)}
      cy={frame.y(handle.score)}
      r="7"
      tabindex="0"
      role="slider"
      aria-label="Score for mark {handle.mark}"
      aria-valuemin="0"
      aria-valuemax={max_score}
      aria-valuenow={handle.score}
      on.focus={@pointed = mark_of(at)}
      on.blur={@pointed = none}
      on.keydown={
        press(handle, event)
        @pointed = mark_of(at)
      }
    />
  }
}

fn mark_of(at: Size) -> Mark? { pulls.curve.handles.get(at)?.mark }

pub fn focus_handle(mark: Int) {
  at = pulls.curve.handles.find_where(handle => handle.mark == mark) else return
  Window.focus("handle-{at}")
}

fn press(handle: Handle, event: KeyEvent) {
  if event.ctrl or event.alt or event.meta { return }
  step = if event.shift { 5 } else { 1 }
  match event.key {
    "ArrowUp" => pulls.nudge(handle.mark, 0, step, event.repeat)
    "ArrowDown" => pulls.nudge(handle.mark, 0, -step, event.repeat)
    "ArrowLeft" => pulls.nudge(handle.mark, -step, 0, event.repeat)
    "ArrowRight" => pulls.nudge(handle.mark, step, 0, event.repeat)
    "Delete" | "Backspace" if not event.repeat => pulls.remove_handle(handle.mark)
    else => return
  }

  event.prevent_default()
}

// A straight line has no handle in its middle, so this shows that it can be taken hold of there.
pub view Invitation(frame: Frame) {
  if pulls.curve.handles.size > 2 or pulls.grip is not none { return }

  mark = frame.full_marks * 3 / 5
  (x, y) = (frame.x(mark), frame.y(pulls.curve.score(mark)))

  <g class="invitation" aria-hidden="true">
    <circle cx={x} cy={y} r="7"/>
    <text x={x + 10.0} y={y + 22.0}>"Drag me"</text>
  </g>
}
