import ../desk

pub view LevelChip(rank: Size) {
  <span class="level-chip rank-{rank}">{desk.levels.all.get(rank)?.name else ""}</span>
}
