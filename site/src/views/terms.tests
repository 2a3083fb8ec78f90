import test_tabs { BrowserTab, css, open_tab }
import ./helpers {
  Command, carry_out, choose_command, class_from, download_from, estimated_cuts, move_on,
  open_mixed_class, open_own_terms, open_small_school, pull, replace_text, set_full_marks,
  set_score, tally, twelve_from,
}

with test_tabs

const same_questions = "These subtotals are on the questions that the new exam shares"

test "the example makes way for a teacher's own marks, and every screen copes with none" {
  tab = open_tab("/")
  expect tab.is_visible("Example marks")
  tab.click("Follow the estimate")
  tab.click("Paste your own")
  tab.click("Erase")
  expect tab.value("This term's marks") == "" and not tab.is_visible("Example marks")
  tab.click("Curve")
  expect tab.is_visible("There's no estimate yet") and tab.count(css(".handle")) == 2
  expect tab.is_disabled("Undo") and tab.is_disabled("Follow the estimate")
  tab.click("Learners")
  expect tab.is_visible("Paste this term's marks to see results.")
  tab.click("Table")
  expect tab.count(css("tbody tr")) == 101
}

test "a teacher's own marks are only erased if she agrees" {
  (command, afterward) = each((Command.clear, "0 sat"), (Command.example, "84 sat"))
  tab = open_small_school()
  for (answer, sat) in [("Cancel", "12 sat"), ("Erase", afterward)] {
    choose_command(tab, command)
    tab.click(answer)
    tab.click("Marks")
    expect tally(tab)[0] == sat
  }
}

test "a pass means the same next term" {
  tab = open_small_school()
  pull(tab, (24, 40), (24, 50))
  move_on(tab)
  expect tab.value("Last term's marks") == class_from(20)

  // The next exam is nine marks easier, so the pass mark should go from 24 to 33.
  replace_text(tab, "This term's marks", class_from(29))
  tab.click(same_questions)
  tab.click("Curve")
  tab.click("Follow the estimate")
  expect tab.texts(css(".cuts b"))[2] == "from mark 33"
}

test "next term starts from the table that was printed, even one with a flat stretch" {
  tab = open_small_school()
  pull(tab, (24, 40), (24, 50))
  pull(tab, (6, 13), (6, 47))
  tab.click("Table")
  printed =
    tab.texts(css("tbody tr")).map(row => row.replace("† ", "").words().list()[..2].join(", "))
  expect printed.size == 61 and printed[20..22] == ["20, 49", "21, 50"]
  tab.click("Download CSV")
  move_on(tab)
  tab.reload()
  tab.click("Marks")
  expect tab.value("Last term's conversion") == printed.join("\n")
  cuts: List<Text> = [
    "So last term had Pass from mark 21, Merit from mark 39, Distinction from mark 49.",
  ]
  expect tab.texts(css(".last-cuts")) == cuts

  // The table means the same once it's been edited, or pasted from the download.
  for table in [printed.join("\n") + "\n", tab.downloads()[0].text()] {
    replace_text(tab, "Last term's conversion", table)
    expect tab.texts(css(".last-cuts")) == cuts
  }
}

test "a curve that was drawn before there were marks isn't erased unasked" {
  tab = open_tab("/")
  tab.click("Paste your own")
  tab.click("Curve")
  set_score(tab, 40, 50)
  choose_command(tab, :example)
  expect tab.count(css("dialog")) == 1
}

test "moving on in two tabs at once doesn't erase both terms" {
  (tab, other) = (open_small_school(), open_tab("/"))
  choose_command(tab, :next_term)
  move_on(other)
  tab.click("Move on")
  expect other.value("Last term's marks") == class_from(20)
}

test "the Terms menu has just the commands that these tests try" {
  tab = open_tab("/")
  tab.click("Terms")
  expect tab.texts(css("[role=menuitem]")) == Command.all.map(command => Text(command.label))
}

// `ask` brings up a question. She then cancels, or agrees only after another tab has saved.
fn expect_nothing_erased(tab: BrowserTab, other: BrowserTab, agreement: Str, ask: fn()) {
  var saved = tab.stored(:local, "workbook")
  ask()
  expect tab.stored(:local, "workbook") == saved
  if each(true, false) {
    tab.click("Cancel")
  } else {
    other.click("Marks")
    replace_text(other, "This term's marks", "Cy,7,1")
    saved = tab.stored(:local, "workbook")
    tab.click(agreement)
    expect tab.has_text(css(".toast"), "nothing was erased")
  }

  expect tab.stored(:local, "workbook") == saved
}

test "no command erases work, unless she agrees to lose the work that's now there" {
  set_time_limit(240s)
  (tab, other) = (open_tab("/"), open_tab("/"))
  command = Command.all[each(0..Command.all.size)]
  if each(true, false) {
    set_score(tab, 24, 50)
  } else {
    tab.click("Marks")
    replace_text(tab, "This term's marks", "Al,9,1")
  }

  expect_nothing_erased(tab, other, command.agreement, () => choose_command(tab, command))
}

test "no file erases marks, unless she agrees to lose the work that's now there" {
  set_time_limit(120s)
  (tab, other) = (open_tab("/"), open_tab("/"))
  tab.click("Marks")
  replace_text(tab, "This term's marks", "Al,9,1")
  tab.add_file("class.csv", "text/csv", "Bo,8,1".bytes)
  expect_nothing_erased(tab, other, "Replace", () => tab.drop_files(css(".term-this"), [
    "class.csv",
  ]))
}

test "after moving on, there's no estimate until last term's subtotals are confirmed" {
  set_time_limit(120s)
  tab = open_own_terms()
  expect estimated_cuts(tab) == [24, 36, 45]
  tab.click("Follow the estimate")
  move_on(tab)
  tab.paste("This term's marks", twelve_from(20, lowest_subtotal: 7))
  for _ in 0..2 {
    expect estimated_cuts(tab) == []
    expect tab.has_text(css(".verdict"), "Last term's subtotals need confirming")
    expect download_from(tab, "Table")
        .lines()
        .count(row => row.ends_with(",No estimate to check it against"))
      == 61
    tab.click("Marks")
    expect tab.has_text(css(".obstacle"), "Last term's subtotals need confirming")
    tab.reload()
  }

  tab.click("Marks")
  replace_text(tab, "Last term's marks", twelve_from(20, lowest_subtotal: 7))
  expect estimated_cuts(tab) == []
  tab.click("Marks")
  tab.click(same_questions)
  expect estimated_cuts(tab)[0] == 24
}

test "the tick for last term's subtotals is saved, can be taken back, and is asked for each term" {
  set_time_limit(120s)
  tab = open_own_terms()
  tab.click("Curve")
  tab.click("Follow the estimate")
  move_on(tab)
  expect tab.has_text(css(".term-last"), "If they aren't, paste last term's marks again")
  tab.paste("This term's marks", twelve_from(20))
  tab.click(same_questions)
  expect tab.count(css(".obstacle")) == 0 and estimated_cuts(tab) == [24, 36, 45]
  tab.reload()
  expect estimated_cuts(tab) == [24, 36, 45]
  for cuts in [List<Int>(), [24, 36, 45]] {
    tab.click("Marks")
    tab.click(same_questions)
    expect estimated_cuts(tab) == cuts
  }

  move_on(tab)
  tab.paste("This term's marks", twelve_from(20))
  expect not tab.is_checked(same_questions) and estimated_cuts(tab) == []
}

test "nothing else on the Marks screen sets or clears the tick for last term's subtotals" {
  set_time_limit(120s)
  is_ticked = each(true, false)
  tab = open_own_terms()
  move_on(tab)
  if is_ticked { tab.click(same_questions) }
  tab.add_file("class.csv", "text/csv", "Di,0,0".bytes)
  for (term, card) in [("Last term", "last"), ("This term", "this")] {
    tab.type("{term}'s name", "B1")
    tab.type("{term}'s exam out of", "70")
    replace_text(tab, "{term}'s marks", "Al,9,1")
    tab.drop_files(css(".term-{card}"), ["class.csv"])
    tab.click("Replace")
    tab.click(css(".term-{card} .queries input"))
    expect tab.is_checked(same_questions) == is_ticked
  }

  tab.type("Shared questions out of", "15")
  replace_text(tab, "Last term's conversion", "30, 50")
  expect tab.is_checked(same_questions) == is_ticked
}

test "her own curve works while the subtotals wait, and fresh terms aren't asked about" {
  tab = open_own_terms()
  expect not tab.is_visible(same_questions)
  move_on(tab)
  tab.paste("This term's marks", twelve_from(20))
  tab.click("Curve")
  set_score(tab, 20, 50)
  expect download_from(tab, "Learners").lines()[1]
    == "Ann,20,50,Pass,No estimate to check it against"
  carry_out(tab, each(Command.clear, Command.example))
  tab.click("Marks")
  expect not tab.is_visible(same_questions)
}

test "a tick in one tab doesn't answer for a term that another tab moves on to" {
  (tab, other) = (open_own_terms(), open_tab("/"))
  move_on(tab)
  tab.paste("This term's marks", twelve_from(20))
  tab.click(same_questions)
  expect estimated_cuts(other) == [30, 42, 51]
  move_on(other)
  tab.paste("This term's marks", twelve_from(20))
  expect not tab.is_checked(same_questions) and estimated_cuts(other) == []
}

// All that shows, prints or downloads on the screens that have results.
fn results_in(tab: BrowserTab) -> List<Text> {
  tab.click("Curve")
  var found: List<Text> = [tab.screen(), "{tab.count(css(".chart *"))} shapes"]
  tab.click("vs estimate")
  tab.click("Set a score…")
  tab.type("Raw mark", "24")
  found.push(tab.screen())
  tab.press("escape")
  for screen in ["Learners", "Table"] {
    found.push(download_from(tab, screen))
    found.push(tab.screen())
  }

  found
}

test "after moving on, last term's marks change no result on any screen, however they come" {
  set_time_limit(240s)
  tab = open_own_terms()
  move_on(tab)
  tab.paste("This term's marks", twelve_from(20))
  before = results_in(tab)
  tab.click("Marks")
  other = twelve_from(40, lowest_subtotal: 7)
  match each("keys", "paste", "file") {
    "keys" => for _ in 0..2 { tab.press_in("Last term's marks", "backspace") }
    "paste" => replace_text(tab, "Last term's marks", other)
    else => {
      tab.add_file("class.csv", "text/csv", other.bytes)
      tab.drop_files(css(".term-last"), ["class.csv"])
      tab.click("Replace")
    }
  }

  tab.reload()
  expect results_in(tab) == before
}

test "the second example has one leaked question, which holds the pass mark down" {
  set_time_limit(120s)
  tab = open_tab("/")
  choose_command(tab, :leaked_example)
  expect tab.is_visible("Example marks") and tab.count(css(".unchecked")) == 0
  expect tab.count(css(".stands-out")) == 1
  expect tab.has_text(css(".stands-out"), "last term's Q7 (this term's Q8) stands out as easier")
  with_leak = estimated_cuts(tab)[0]
  tab.click("Check the questions")
  tab.click("Use Q7, Q8")
  expect estimated_cuts(tab)[0] >= with_leak + 3 and tab.count(css(".stands-out")) == 0
}

test "the second example makes way for a teacher's own marks without a question" {
  tab = open_tab("/")
  choose_command(tab, :leaked_example)
  tab.click("Paste your own")
  expect tab.value("This term's marks") == ""
}

test "she's told of a curve that's set aside before Move on erases it, and can go back for it" {
  set_time_limit(120s)
  tab = open_own_terms()
  tab.click("Curve")
  tab.click("Follow the estimate")
  set_full_marks(tab, 80)
  saved = tab.stored(:local, "workbook")
  choose_command(tab, :next_term)
  expect tab.has_text(
    css("dialog"),
    "Your curve for an exam out of 60 will be erased, and plain percentages will become the standard.",
  )
  tab.click("Cancel")
  expect tab.stored(:local, "workbook") == saved
  expect tab.has_text(css(".set-aside"), "Your curve was for an exam out of 60, so it's set aside")

  set_full_marks(tab, 60)
  expect tab.count(css(".set-aside")) == 0
  choose_command(tab, :next_term)
  expect not tab.has_text(css("dialog"), "curve")
  tab.click("Move on")
  expect tab.texts(css(".last-cuts"))
    == ["So last term had Pass from mark 24, Merit from mark 36, Distinction from mark 45."]
}

// Her curve is known by its handle at mark 24, wherever the saved work keeps it.
fn has_her_curve(tab: BrowserTab) -> Bool {
  tab.stored(:local, "workbook")?.contains(`{"mark":24,"score":57}`) == true
}

test "a command's question speaks of her curve exactly if the command erases it" {
  set_time_limit(240s)
  tab = open_tab("/")
  set_score(tab, 24, 57)
  set_full_marks(tab, each(60, 80))
  expect has_her_curve(tab)
  command = Command.all[each(0..Command.all.size)]
  choose_command(tab, command)
  is_told = tab.texts(css("dialog"))[0].lower_ascii().contains("your curve")
  tab.click(command.agreement)
  expect is_told == not has_her_curve(tab)
}

test "Move on's one question speaks of both a curve that's set aside and the list" {
  set_time_limit(120s)
  tab = open_mixed_class()
  tab.click("Curve")
  set_score(tab, 24, 50)
  set_full_marks(tab, 80)
  choose_command(tab, :next_term)
  expect tab.has_text(css("dialog"), "Your curve for an exam out of 60 will be erased")
  expect tab.has_text(css("dialog"), "Your list of shared questions is erased too.")
  tab.click("Move on")
  expect tab.count(css("dialog")) == 0 and tab.value("List of shared questions") == ""
  expect tab.texts(css(".last-cuts"))
    == ["So last term had Pass from mark 40, Merit from mark 56, Distinction from mark 68."]
}
