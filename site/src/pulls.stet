// The pull that's under way, and those that have been made since the page was opened.
import extra/undo
import ./desk
import ./rules/curve { Curve, Handle }
import ./rules/grip { Grip }
import ./rules/near_misses { NearMiss }
import ./rules/units { Mark }

pub data Pull { key number: Int, label: Text, before: Curve, after: Curve }

// This has the curve that's saved, and not the one in use, so that Undo keeps one that's set aside.
data Step { drawn: Curve?, made: List<Pull> }

const max_steps = 100

pub var grip: Grip? = none
var made = List<Pull>()
var history = undo.History<Step>.new(max_steps: max_steps)

// The curve as it's drawn, which is only saved when the grip is released.
pub live curve = @grip?.curve() else desk.curve
pub live can_undo = @history.can_undo()
pub live can_redo = @history.can_redo()

// The newest is first, and may still be under way.
pub live log: List<Pull> = if @grip is some(held) and held.to != held.from {
  [Pull { number: next_number(), label: label_for(held.to), before: held.start, after: @curve }]
    + @made
} else {
  @made
}

// Each pull starts from the curve that the one before it left, and the newest ends at the curve
// that's drawn. So between them, the lists name every change of level.
tested claim @log.is_empty() or @log[0].after == @curve
tested claim every at in 1..@log.size { @log[at].after == @log[at - 1].before }
tested claim @log.all(pull => pull.before.full_marks() == desk.evidence.this.full_marks)

pub fn take_hold(mark: Mark) { @grip = Grip(desk.curve, mark) }

pub fn move(marks: Int, scores: Int) { @grip = @grip?.moved(marks, scores) }

pub fn cancel() { @grip = none }

pub fn release() {
  held = @grip else return
  reshape(held.curve(), label_for(held.to))
}

// While a key is held down, its repeats add to one pull.
pub fn nudge(mark: Mark, marks: Int, scores: Int, is_repeat: Bool) {
  nudged = Grip(desk.curve, mark).moved(marks, scores)
  if nudged.to == nudged.from { return }
  if is_repeat { step_back() }
  reshape(nudged.curve(), label_for(nudged.to))
}

pub fn pull_to(to: Handle) { reshape(desk.curve.pulled(to), label_for(to)) }

pub fn move_up(miss: NearMiss) {
  reshape(miss.moved_up(desk.curve), "Mark {miss.mark} moved up to {miss.score}")
}

pub fn remove_handle(mark: Mark) {
  reshape(desk.curve.without(mark), "Handle at mark {mark} removed")
}

pub fn reshape(after: Curve, label: Str) {
  cancel()
  before = desk.curve
  if after == before { return }
  @history.record(current_step())
  @made.insert(0, Pull { number: next_number(), label, before, after })
  @made.truncate(max_steps)
  desk.set_curve(copy after)
}

pub fn step_back() {
  var step = current_step()
  if @history.undo(edit step) { restore(step) }
}

pub fn step_forward() {
  var step = current_step()
  if @history.redo(edit step) { restore(step) }
}

// This is for when the earlier curves no longer belong to what's on the desk.
pub fn forget() {
  cancel()
  @made.clear()
  @history.clear()
}

fn current_step() -> Step { Step { drawn: desk.workbook.drawn, made: @made } }

fn restore(step: Step) {
  cancel()
  @made = step.made
  desk.set_curve(step.drawn)
}

fn next_number() -> Int { 1 + (@made.first()?.number else 0) }

fn label_for(handle: Handle) -> Text { "Mark {handle.mark} pulled to {handle.score}" }
