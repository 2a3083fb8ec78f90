// Reads a term's pasted marks as a list of learners.
import unicode
import ./entries { Entry, Paper }
import ./layout { Layout, name_in }
import ./row_entry { entry_in }
import ./sums { Recipe }

pub data Learner {
  key line: Int,
  name: Text,
  cells: List<Text>,
  entry: Entry,
  has_repeated_name: Bool = false,
  is_joined: Bool = false,
}

// Every row but the headings and the summaries becomes a learner, even if it can't be read.
// `real_zeros` names the learners who are known to have sat the exam and earned nothing, and
// `real_zero_subtotals` those who are known to have earned nothing on the shared questions.
pub fn read(
  layout: Layout,
  recipe: Recipe,
  paper: Paper,
  real_zeros: [Text],
  real_zero_subtotals: [Text],
) -> List<Learner> {
  // A 0 only counts for a learner whose name is ticked, and nobody else has that name or line.
  claim every learner in result {
    if learner.entry is :sat(mark, _) {
      mark <= paper.full_marks and (mark > 0 or real_zeros.has(learner.name))
    }
  }

  claim every learner in result {
    if learner.entry is :sat(mark, :counted(0)) {
      mark == 0 or real_zero_subtotals.has(learner.name)
    }
  }

  claim every later, learner in result {
    every earlier in 0..later {
      result[earlier].name != learner.name and result[earlier].line < learner.line
    }
  }

  // Each learner has the line and the cells of their own row.
  claim result.size == layout.learners.size
  claim every at, learner in result {
    learner.line == layout.learners[at].line
      and learner.cells == layout.learners[at].cells
      and learner.entry == entry_in(
        layout.learners[at],
        layout,
        recipe,
        paper,
        real_zeros.has(learner.name),
        real_zero_subtotals.has(learner.name),
      )
  }

  // The names don't depend on the list, the ticks or the paper.
  claim if told_apart(names_in(layout)) returns own {
    every at, learner in result { learner.name == own[at] }
  }

  rows = layout.learners
  written = names_in(layout)
  names = told_apart(written)
  List.filled_by(names.size, at => Learner {
    line: rows[at].line,
    name: names[at],
    cells: rows[at].cells,
    entry: entry_in(
      rows[at],
      layout,
      recipe,
      paper,
      real_zeros.has(names[at]),
      real_zero_subtotals.has(names[at]),
    ),
    has_repeated_name: names[at] != written[at],
    is_joined: rows[at].is_joined,
  })
}

fn names_in(layout: Layout) -> List<Text> { layout.learners.map(row => name_in(row, layout.names)) }

// Numbers each name that's on an earlier row too, as in "Ana (2)". A number is skipped if someone
// is really called that.
fn told_apart(written: [Text]) -> List<Text> {
  claim result.size == written.size
  claim every later, name in result {
    every earlier in 0..later { result[earlier] != name }
  }

  spoken_for = Set.of(written.map(name => unicode.name_key(name)))
  var names = List<Text>(), given = Set<Text>(), uses = Map<Text, Int>()
  for own in written {
    edit count = uses.get_or_insert(unicode.name_key(own), 0)
    loop {
      count += 1
      name = if count > 1 { "{own} ({count})" } else { own }
      if given.has(name) or (count > 1 and spoken_for.has(unicode.name_key(name))) { continue }
      given.add(name)
      names.push(name)
      break
    }
  }

  names
}
