// The estimate, explained for a teacher who has to defend it.
import ../desk
import ../rules/support { least_support, reach }

pub view Method() {
  near = reach(desk.curve.full_marks()).with_noun("mark", "marks")

  <section class="method" aria-label="How to read the chart">
    <div>
      <h3>"The blue line"</h3>
      <p>
        "Lower totals could mean a harder exam or a weaker group. The shared questions tell those "
        "apart. Each mark is matched to the subtotal with the same rank this term, and that to the "
        "mark with the same rank last term. This is called chained equipercentile equating."
      </p>
    </div>
    <div>
      <h3>"The band"</h3>
      <p>
        "Other learners would have given a slightly different line. The page draws hundreds of "
        "groups at random from yours, and at each mark the band holds the middle 90% of the answers, "
        "or a little more if a class is small. "
        "It can't allow for shared questions that leaked, or were taught or marked differently."
      </p>
    </div>
    <div>
      <h3>"The hatching"</h3>
      <p>
        "A mark is hatched if fewer than {least_support} learners came within {near} of it this "
        "term, or as close to its equivalent last term. There the line is mostly a guess, even if "
        "the band looks narrow. Absent learners are left out of all of this."
      </p>
    </div>
  </section>
}
