import random
import ./helpers { Column, ana_under, columns_of, entries_in, learners_in }

test "a name with empty cells is absent, but a row with no columns is a fault" {
  expect entries_in("Bo\t\t") == [("Bo", :absent)]
  expect entries_in("Ann 34 12") == [("Ann 34 12", :unreadable(:no_columns))]
}

test "a decimal comma doesn't shift the columns" {
  expect entries_in("Ann,34,5,12") == [("Ann", :unreadable(:extra_columns))]
}

test "a row that's added by hand under a wider sheet isn't called absent, or given its subtotal" {
  headings = each("Name,Class,Email,Total,Shared", "First name,Surname,Total,Shared")
  expect entries_in("{headings}\nAnn Lee, 34, 12")[0].1 is :unreadable(_)
}

// The pasted columns may be in any order, but a row that's typed is name, total and subtotal.
test "under any headings, a typed row gets its own marks or is left out until checked" (seed: Int) {
  var headings: List<Text> = ["Name", "Total", "Shared", "Class", "Email", "Notes"]
  headings.truncate(each(3..=6))
  var rng = random.new(seed)
  rng.shuffle(edit headings)
  (row, expected) =
    each(("Ann, 34, 12", Entry.sat(34, :counted(12))), ("Ann, absent", Entry.absent))
  entry = learners_in("{headings.join("\t")}\n{row}")[0].entry
  expect entry == expected or entry is :unreadable(_)
}

test "a blank row is absent, unless marks were typed after any part of its name" (seed: Int) {
  var rng = random.new(seed)
  name = each("Zoe", "Costa, Ana", "Student 12", "Lee; Nan", "Roy, B1")
  typed = each("", ", 41, 13", ",41", "; 41; 13", ", 0", ", 41.5", ", 41,", " , 41 , 4, 2, 5")
  var columns = columns_of(["Name"], name + typed) + columns_of(["Total"], "")
  columns.push(Column { heading: "Shared", cell: "" })
  for column in [
    Column { heading: "Surname", cell: "Wu" },
    Column { heading: "Class", cell: "B, 2" },
  ] {
    if rng.below(2) == 0 { columns.push(column) }
  }

  rng.shuffle(edit columns)
  entry = ana_under(columns, [Mode.one_subtotal, Mode.by_question][rng.below(2)]).entry
  expect if typed.is_empty() { entry == :absent } else { entry is :unreadable(_) }
}

test "typed marks are noticed without headings or tabs, but don't count against a row with a total" {
  expect learners_in(each("Zoe, 41, 13\t\t", "Zoe, 41, 13;;"))[0].entry is :unreadable(_)
  expect learners_in("Zoe, 2\t41\t13\nBo, 2\tabsent\t").map(it => it.entry)
    == [:sat(41, :counted(13)), :absent]
}
