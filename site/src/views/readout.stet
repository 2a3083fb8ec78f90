// The figures for the mark that's being pointed at or pulled.
import ../desk
import ../pulls
import ../rules/units { Mark }
import ./level_chip { LevelChip }

pub view Readout(pointed: Mark?) {
  <div class="readout">
    // Another tab may have shortened the exam since the pointer last moved.
    if pointed is some(mark) and mark <= pulls.curve.full_marks() {
      <Figures mark={mark}/>
    } else {
      <b>"Drag your line anywhere along it"</b>
      if desk.advice is not none {
        <p>"To keep last term's standard, aim for the blue band."</p>
      }
    }
  </div>
}

pub view Figures(mark: Mark) {
  score = pulls.curve.score(mark)

  <b>"Mark {mark} scores {score} " <LevelChip rank={desk.levels.rank(score)}/></b>

  advice = desk.advice else return
  fair = advice.fair_score(mark)

  <p>"Worth {advice.estimate.equivalents[mark].best.to_fixed(1)} of last term's marks"</p>
  <p>"Estimated score {fair.best} ({fair.low}–{fair.high})"</p>
  if advice.estimate.is_thin(mark) { <p class="warning">"Too few learners to trust"</p> }
}
