// The screen on which the curve is shaped.
import ./chart { Chart, Legend }
import ./verdict { Verdict }

pub view CurveScreen() {
  <Verdict/>
  <div class="workbench">
    <section class="card stack">
      <Chart/>
      <Legend/>
    </section>
  </div>
}
