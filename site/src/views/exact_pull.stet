// A pull that's typed, which is also how the keyboard adds a handle or reads any mark's estimate.
import widgets/menus
import ../desk
import ../pulls
import ../rules/curve { Handle }
import ../rules/units { Mark, Score }
import ./readout { Figures }

pub view ExactPull() {
  <menus.Popover class="ghost small" popup_label="A score for one mark">
    view label() { "Set a score…" }
    <Fields/>
  </menus.Popover>
}

view Fields() {
  var mark: Mark? = none
  var score: Score? = none
  live is_too_high = @mark is some(typed) and typed > desk.curve.full_marks()

  fn apply() {
    if @is_too_high { return }
    pulls.pull_to(Handle { mark: @mark else return, score: @score else return })
    menus.close_popover()
  }

  <form on.submit={apply()}>
    <label>"Raw mark" <input inputmode="numeric" value={edit @mark}/></label>
    if @is_too_high {
      <p class="danger" role="alert">"This exam is out of {desk.curve.full_marks()}."</p>
    } else if @mark is some(typed) {
      <div class="figures" role="status"><Figures mark={typed}/></div>
    }
    <label>"Its score" <input inputmode="numeric" value={edit @score}/></label>
    <button class="primary" disabled={@mark is none or @score is none or @is_too_high}>
      "Pull the curve there"
    </button>
  </form>
}
