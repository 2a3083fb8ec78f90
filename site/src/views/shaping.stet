// The screen on which the curve is shaped.
import icons { Icon }
import ../desk
import ../pulls
import ../rules/curve { Curve }
import ../rules/units { Mark }
import ./chart { Chart, Legend }
import ./cuts { Cuts }
import ./exact_pull { ExactPull }
import ./levels_dialog { LevelsDialog }
import ./method { Method }
import ./moves { Moves }
import ./readout { Readout }
import ./verdict { Verdict }

pub view CurveScreen() {
  var pointed: Mark? = none
  var is_editing_levels = false

  <Verdict/>
  <div class="workbench">
    <section class="card stack">
      <Toolbar/>
      <div class="plot">
        <Chart pointed={edit @pointed}/>
        <Readout pointed={if pulls.grip is some(held) { held.to.mark } else { @pointed }}/>
      </div>
      <Legend/>
    </section>
    <aside>
      <section class="card stack">
        <div class="row">
          <h3>"Where each level begins"</h3>
          <button class="link end" on.click={@is_editing_levels = true}>"Edit levels"</button>
        </div>
        <Cuts/>
      </section>
      <section class="card stack"><Moves/></section>
    </aside>
  </div>
  <Method/>
  if @is_editing_levels { <LevelsDialog on.close={@is_editing_levels = false}/> }
}

view Toolbar() {
  <div class="row toolbar">
    <button class="primary small" disabled={desk.advice is none} on.click={follow_estimate()}>
      <Icon name={icons.magnet}/>"Follow the estimate"
    </button>
    <button class="ghost small" on.click={straighten()}>"Plain percentages"</button>
    <ExactPull/>
    <span class="muted end wide-only">"Arrows nudge a handle. Double-click removes it."</span>
    <button
      class="ghost small icon"
      aria-label="Undo"
      data-tip="Undo"
      disabled={not pulls.can_undo}
      on.click={pulls.step_back()}
    >
      <Icon name={icons.undo_2}/>
    </button>
    <button
      class="ghost small icon"
      aria-label="Redo"
      data-tip="Redo"
      disabled={not pulls.can_redo}
      on.click={pulls.step_forward()}
    >
      <Icon name={icons.redo_2}/>
    </button>
  </div>
}

fn follow_estimate() {
  advice = desk.advice else return
  pulls.reshape(advice.suggestion(desk.levels), "Followed the estimate")
}

fn straighten() {
  pulls.reshape(Curve.percentages(desk.curve.full_marks()), "Back to plain percentages")
}
