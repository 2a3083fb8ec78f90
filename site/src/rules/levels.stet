// The school's levels, which divide the scale of scores and stay the same from term to term.
import json { Json }
import unicode
import ./curve { Curve, higher_mark_never_scores_lower }
import ./units { Mark, Score }

// That's enough for A1 to C2 and one below them, and each has a color of its own.
pub const max_levels = 7

pub data Level { name: Text, from: Score }
pub Level is Json

// A level's rank is its position here, counting from 0 for the lowest.
pub type Levels { pub readonly all: List<Level> }
  claim 2 <= @all.size <= max_levels and @all[0].from == 0 and is_rising(@all)

pub Levels is Json

pub table LevelsError | message: Str {
  wrong_count         | "Give from two to seven levels."
  unnamed             | "Give each level a name."
  repeated_name       | "Give each level a different name."
  not_rising          | "The lowest level starts at 0, and each of the others above the one before it."
}

fn is_rising(levels: [Level]) -> Bool {
  every later in 0..levels.size {
    every earlier in 0..later { levels[earlier].from < levels[later].from }
  }
}

pub fn Levels.new(levels: [Level]) -> Levels {
  if not 2 <= levels.size <= max_levels { fail LevelsError.wrong_count }
  if levels.any(level => level.name.is_blank()) { fail LevelsError.unnamed }
  names = Set.of(levels.map(level => unicode.name_key(level.name)))
  if names.size < levels.size { fail LevelsError.repeated_name }
  if levels[0].from != 0 or not is_rising(levels) { fail LevelsError.not_rising }
  Levels { all: levels }
}

pub fn Levels.usual() -> Levels {
  Levels {
    all: [
      Level { name: "Repeat", from: 0 },
      Level { name: "Pass", from: 50 },
      Level { name: "Merit", from: 70 },
      Level { name: "Distinction", from: 85 },
    ],
  }
}

pub fn Levels.rank(self, score: Score) -> Size {
  // A score has the highest level that it reaches.
  claim result < @all.size
  claim every rank in 0..@all.size { (rank <= result) == (@all[rank].from <= score) }

  @all.find_last_where(level => level.from <= score) else panic("the lowest level starts at 0")
}

// The lowest mark that earns this level or a higher one, or none if the curve stays below it.
pub fn Level.cut_mark(self, curve: Curve) -> Mark? {
  claim every mark in 0..=curve.full_marks() {
    (curve.score(mark) >= @from) == (result is some(cut) and mark >= cut)
  }

  cut = try curve.scores().find_where(score => score >= @from)
  prove every mark in cut..=curve.full_marks() { curve.score(mark) >= @from } by {
    higher_mark_never_scores_lower(curve, cut, mark)
  }

  Mark(cut)
}

pub proof fn higher_mark_never_ranks_lower(
  levels: Levels,
  curve: Curve,
  lower: Mark,
  higher: Mark,
) {
  require lower <= higher <= curve.full_marks()
  claim levels.rank(curve.score(lower)) <= levels.rank(curve.score(higher))
}
