// What's drawn behind and beneath the teacher's curve.
import ../desk
import ../pulls
import ../rules/advice { Advice }
import ../rules/awards { award, moves }
import ../rules/curve { Curve }
import ../rules/units { max_score }
import ./frame { Frame, bottom, floor, height, left, top }

pub view Axes(frame: Frame) {
  for score in 0..=max_score by 10 {
    <text class="tick" x={left - 10.0} y={frame.y(score) + 4.0} text-anchor="end">"{score}"</text>
  }
  <line class="axis" x1={left} x2={frame.right()} y1={floor} y2={floor}/>
  for mark in frame.ticks() {
    <text class="tick mark-tick" x={frame.x(mark)} y={floor + 17.0} text-anchor="middle">
      "{mark}"
    </text>
  }
  <text class="caption" x={(left + frame.right()) / 2.0} y={height - 4.0} text-anchor="middle">
    "Raw mark, with a dot for each learner who sat"
  </text>
  <text
    class="caption"
    transform="rotate(-90)"
    x={-(top + bottom) / 2.0}
    y="11"
    text-anchor="middle"
  >
    "Reported score"
  </text>
}

pub view LevelZones(frame: Frame) {
  for rank, level in desk.levels.all key rank {
    (lower, upper) =
      (frame.y(level.from), frame.y(desk.levels.all.get(rank + 1)?.from else max_score))
    <rect
      class="zone rank-{rank}"
      x={left}
      y={upper}
      width={frame.right() - left}
      height={lower - upper}
    />
  }
}

pub view EstimateBand(frame: Frame, advice: Advice) {
  <pattern
    id="hatching"
    width="7"
    height="7"
    patternUnits="userSpaceOnUse"
    patternTransform="rotate(45)"
  >
    <line class="hatch" x1="1" x2="1" y1="0" y2="7"/>
  </pattern>
  for stretch in advice.estimate.thin {
    (from, to) = (frame.edge(stretch.from), frame.edge(stretch.to + 1))
    <rect class="thin" x={from} y={top} width={to - from} height={bottom - top}/>
    if to - from > 100.0 {
      <text class="thin-label" x={(from + to) / 2.0} y={bottom + 15.0} text-anchor="middle">
        "too few learners"
      </text>
    }
  }
  <polygon class="band" points={frame.outline(advice.band)}/>
  <polyline class="best" points={frame.best_line(advice.band)}/>
}

// Each level's boundary runs across to the curve, and then down between the learners it divides.
pub view Boundaries(frame: Frame, curve: Curve) {
  for rank, level in desk.levels.all key rank {
    y = frame.y(level.from)
    <g class="rank-{rank}">
      if level.cut_mark(curve) is some(cut) and cut > 0 {
        <polyline
          class="boundary"
          points="{left},{y} {frame.edge(cut)},{y} {frame.edge(cut)},{floor}"
        />
      }
      // The lowest level's name hangs from its upper edge, since the curve starts in its corner.
      <text
        class="level-name"
        x={left + 8.0}
        y={if rank == 0 { frame.y(desk.levels.all[1].from) + 16.0 } else { y - 6.0 }}
      >
        {level.name}
      </text>
    </g>
  }
}

data Dot { key line: Int, name: Text, mark: Int, rank: Size, stacked_on: Int }

fn dots(curve: Curve) -> List<Dot> {
  var found = List<Dot>(), stacks = Map<Int, Int>()
  for learner in desk.learners {
    given = award(learner, curve, desk.levels) else continue
    edit stacked_on = stacks.get_or_insert(given.mark, 0)
    found.push(Dot {
      line: learner.line,
      name: learner.name,
      mark: given.mark,
      rank: given.rank,
      stacked_on,
    })

    stacked_on += 1
  }

  found
}

fn moved_by_latest_pull() -> Set<Int> {
  pull = pulls.log.first() else return Set()
  Set.of(moves(desk.learners, pull.before, pull.after, desk.levels).map(move => move.line))
}

pub view LearnerDots(frame: Frame, curve: Curve) {
  live all = dots(curve)
  live moved = moved_by_latest_pull()
  live tallest = 1 + (@all.map(dot => dot.stacked_on).max() else 0)
  live spacing = min(frame.mark_width().clamp(5.0, 10.0), (floor - bottom - 6.0) / F64(@tallest))

  for dot in @all {
    <circle
      class="dot rank-{dot.rank}"
      class.moved={@moved.has(dot.line)}
      cx={frame.x(dot.mark)}
      cy={floor - 1.0 - (F64(dot.stacked_on) + 0.5) * @spacing}
      r={max(@spacing * 0.44, 1.5)}
    >
      <title>"{dot.name}: {dot.mark}"</title>
    </circle>
  }
}
