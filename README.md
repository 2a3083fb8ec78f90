# Fair Exam Conversion

This page is for a teacher who writes a new exam each term and wants a pass to mean the same every time. From the questions that two exams share, it estimates which was harder. She drags her own conversion from raw marks to reported scores over that estimate, sees whose level changes, and prints the table.

It has no server, and the marks stay in the browser. It's written in Stet, whose pages are experimental, and it has only been tried in Chromium.

To start it, run this command in the project's folder, and open the address that it prints. It needs Node 22.15 or later.

    stet run --watch

## From two terms' marks to a printed table

The page opens on two invented terms. Press **Paste your own** to clear them and go to the Marks screen.

**1. Enter the marks.** Set **Exam out of** to 60 for both terms, and leave **Shared questions out of** at 20. Each learner needs a name, a total, and a subtotal on the questions that both exams share. Paste these as last term's marks.

```
Name,Total,Shared
Ann,26,4
Bo,27,5
Cy,28,6
Di,29,7
Ed,30,8
Flo,31,9
Gus,32,10
Hal,33,11
Ida,34,12
Jo,35,13
Kim,36,14
Lou,37,15
```

Paste these as this term's marks. This class did just as well on the shared questions, but its totals are six marks lower.

```
Name,Total,Shared
Mia,20,4
Ned,21,5
Oz,22,6
Pia,23,7
Raj,24,8
Sam,25,9
Tia,26,10
Uma,27,11
Vic,28,12
Wei,29,13
Yan,30,14
Zoe,31,15
Abe,absent
```

This term's card says "12 sat" and "1 absent". The gray line under each term's marks names the columns that the page took. Always check that line, since the wrong column gives wrong results.

**2. Shape the curve.** Press **Shape the curve**. The page says that this term had a harder exam. The curve starts as plain percentages, on which Pass begins at mark 30, and only two learners pass. Press **Follow the estimate**, or drag the solid line toward the blue band yourself. Following the estimate makes **the pass mark 24**, with Merit from 36 and Distinction from 45, and the page lists the six learners who move up.

**3. Check the results.** On the **Learners** screen you can search, sort or download everyone's results. Raj's mark of 24 now scores 50, which is a Pass. Abe is absent, and has no score.

**4. Print the table.** On the **Table** screen, press **Print** or **Download CSV**. A † flags each mark that too few learners were near, which in classes this small is most of them.

When the next exam comes, [move on to next term](#moving-on). If your spreadsheet has a column for each question, the page can add up the subtotals [question by question](#question-by-question).

## What is proved, and what is only tested

`stet prove` checks the proofs, which hold for every input, and `stet test` runs the tests. Each rule below is proved only as far as its entry says, and these gaps apply to them all.

- **Reading what's pasted is only tested.** That includes splitting it into cells, choosing the columns, reading a number, knowing the words for an absence, and accepting every good row. If the page takes the wrong column, the proofs still hold.
- **The screens are only tested.** That includes what each button, drag and tick does, Undo, and all that's shown, counted, printed, downloaded, saved or erased.
- **The estimate is only tested,** and so is each mark's *fair score*, which is what its equivalent mark scored last term. The tests compare the estimate with cases worked by hand, with a separate program's figures, and with simulated classes whose true answer is known. For classes of 10 to 25, the band held the first mark of Pass, Merit and Distinction in 87% to 93% of those. Their abilities are bell-shaped, and a real class's may not be.
- **It isn't proved that the page always gives an answer,** and never stops with an error.

These rules about scores are proved.

- **Every possible mark has exactly one whole score.** The table lists each mark from 0 to full marks once, with the curve's score and that score's level. Between two handles, the score is the nearest to the line. Each learner gets the score and level of their own mark.
- **A higher mark never earns a lower score or level,** on any curve or table. A pull gives its mark the score that was asked for, and only moves the handles in its way. Refusing a saved curve that falls is only tested.
- **A mark is flagged exactly if [too few learners](#the-estimate) are near it,** and the flags reach the table and each learner's result. A term that's too small gives no estimate, and then every mark is flagged. That enough learners do get an estimate is only tested.
- **A pull's list has everyone whose level differs,** and nobody else, with their scores and levels. That each pull compares the right two curves is only tested.
- **The [near misses](#near-misses) are exactly those that their rule gives.** Each has the fewest marks that would do, and the level just above their own.
- **Move up never lowers a score,** and changes just the scores that its rule gives. It's only tested that no raw mark or estimate changes, that Undo puts every score back, and that few handles are added.

These rules about which marks count are proved.

- **An absence is never a zero.** A cell with no digit never becomes a mark. A learner with no mark gets no score or level, and doesn't shape the estimate. A total of 0 counts only if that learner's name is ticked, and no two learners are given the same name.
- **No 0 shapes the estimate without its tick.** After an edit to the marks, a 0 counts only if the very same row was ticked, and at most one other row has gone and one has come. Editing the list of questions, or switching to or from it, clears the ticks on subtotals and erases no marks. It's only tested that a tick does last, and that opening a file clears that term's ticks.
- **A row that the page takes for a summary never becomes a learner,** and no other row is skipped, apart from the headings. It's only tested that the page knows the summaries' names, and that such a row doesn't affect how the others are read.
- **When the page asks about a term's headings, all of that term's rows are left out.** That holds if it finds a doubt, or gives any one row that reason. When there's a doubt, which headings are named, and where the names are read from are only tested.
- **Question by question, both terms rest on the same questions.** Each subtotal that counts is the sum of that learner's marks on the questions in use, all of them whole and in range. Every faulty line of the list is reported, and no other. There's no estimate while there's one, or while no question is in use. What the subtotals are out of, and that the estimate equals One subtotal's for the same sums, are only tested.
- **Taking a question in or out of use changes no learner's mark,** no other question's Use, and neither the curve nor the levels. After an edit to the list, a question is out of use exactly if it was before and its two headings are still listed.
- **Just the questions that have enough marks are judged.** Whether one stands out, and the marks and figures behind that, are only tested.

These rules about keeping the standard from term to term are proved.

- **Follow the estimate gives each mark the level of its fair score,** and comes within a point of that score, except that 0 and full marks score what they did last term. The curve behind **vs estimate** has every fair score exactly. So a pass means the same each term if the fair scores are right, which is only tested.
- **In a conversion that's typed for last term, each listed mark gets its listed score,** and no mark below a listed pass mark passes.
- **Move on hands over the curve in use, with the same levels, marks and ticks.** That's her own curve unless it's set aside, which is exactly when another is in use. It's only tested that a command says so before it erases her curve, that Cancel changes nothing, that a carried table reads back once it's edited, and that the first version's saved work is upgraded.
- **Move on leaves last term's subtotals unconfirmed, and empties the list of questions.** No marks then give an estimate, with One subtotal or Question by question. It's only tested that only the tick confirms them, and that it or a new list brings the estimate back.

## The rules in detail

The Marks screen offers two ways of giving the shared questions. With **One subtotal**, which is the default, the teacher pastes each learner's subtotal. With **Question by question**, the page adds them up. Each rule holds for both unless it names one. Marks can be pasted, or opened from a file.

### Which column is which

With no headings, the columns are the name, the total and the subtotal. With headings on the first line, they can be in any order, among others. Question by question needs headings in both terms, but no Shared column. Capitals never matter. The Marks screen says which columns it took, and always says where the names are read from.

If the headings leave a doubt, the page *asks*. No row of that term then gets a score or shapes the estimate, and the Marks screen says how to settle the doubt.

- **The total** could be under any heading with Total, Mark, Score, Raw or Exam in it, apart from a few such as Subtotal, Remarks and "Exam date". If several could be, the page takes one that's just "Total", and only if the others name parts, as "Reading total" and "Question 2 total" do. Otherwise it asks, and names them. A column of numbers under Overall, Final, Result, Points or Sum is a rival too, though it's never taken.
- **The shared subtotal** could be under any heading with Shared, Anchor, Common or Subtotal in it. If several could be, the page takes one that's just "Shared". Otherwise it asks, and names them. Question by question reads no such column, and never asks about it.
- **Percentages** are never taken, and are never rivals.
- **A merged heading** leaves a doubt. That's the total's or the subtotal's, if it's followed by one or more blank headings, and any of those has a number under it.
- **Names** come only from columns that are headed as the learner's: Name, Learner, Student, Pupil or Candidate, singular or plural, "Student name" and the like, or parts such as First, "First name" and Surname. Several are joined in their order, but a bare Student or the like is left out if others have the whole name, since it may have the learners' numbers. "Teacher name", "Course name", Username or a question's heading is never added. With no such heading, the names are in the first column, unless that has the totals or the subtotals.
- **A heading that isn't plain,** such as "Spring total", leaves a doubt beside other columns of numbers. So Question by question needs a plain one, such as Total or Raw mark.
- **A later row of headings,** as over a second class, leaves a doubt if it moves the names, the total or the subtotal. Question by question, it leaves one unless it's just like the first.

### Which marks count

- **Marks are whole,** on an exam out of at most 500, and scores run from 0 to 100. A row whose total or pasted subtotal is 34.5 is named and left out, and never rounded.
- **A row that's too short for its headings** is named and left out. Question by question, a row may leave off the cells after its total, but one with three cells or fewer is too short, unless its total is the second.
- **Marks that are typed after a name aren't an absence.** If a row's total is blank, and its name, or a part of it, ends in a comma or a semicolon and then a number, as in "Zoe, 41, 13", the line is named and left out until it's corrected. "Costa, Ana" and "Student 12" are just absent.
- **A blank is never 0.** A learner with a total and a blank subtotal keeps their score, but doesn't shape the estimate. Question by question, the same goes if a question in use is blank, absent, not whole or out of range, or if the subtotal is more than the total. The Marks screen then names the line and those questions, and the other screens and the printout count these learners.
- **A row that contradicts itself is left out until it's corrected.** With One subtotal, that's a total above 0 whose shared questions are marked absent. Question by question, it's a total that's blank, absent or 0 beside a mark above 0 on any listed question, used or not. That includes a mark such as 2.5, and one on a faulty line's question.
- **A total of 0 is left out until the teacher ticks it,** since a spreadsheet adds up an absent learner's empty cells to 0. Question by question, it waits for its tick even if its questions are marked absent.
- **A subtotal of 0 waits for a tick of its own,** if the total is above 0, since the learner may have missed the shared questions. Until then they keep their score and level, but don't shape the estimate, and every screen says how many subtotals are waiting. A ticked total of 0 needs no second tick.
- **Either tick lasts** while she changes other learners' rows one at a time. She's asked again if its own row changes or has an exact twin, if several learners' rows change at once, or if she opens a file. Editing the list of questions, or switching between the two ways, clears the ticks on subtotals in both terms. Taking a question in or out of use doesn't.
- **Summary rows are skipped,** so they change no result, count or estimate, and the Marks screen names their lines. A row is one if its whole name, ignoring capitals and a closing colon or full stop, is Average, Class average, Mean, Median, Total, Totals, Sum, Out of, Full marks, Max marks, Maximum, Minimum, Highest or Lowest. A learner of such a name needs a fuller one. Max and Min are learners. Any other summary row still counts as a learner, and so does one whose label isn't in the column of names. A first line such as "Total, Shared, Name" is still the headings.

### Question by question

Switching between the two ways erases no marks and no list. **Clear both terms** and **Paste your own** go back to One subtotal. The **Terms** menu has a second example, with a leaked question.

- **The list** has a line for each shared question: last term's heading, this term's, and what it's out of, as in "Q3, Q7, 5". The page never pairs columns itself. Headings match whole, ignoring capitals and outer spaces, and may be numbers.
- **A line is faulty** if a heading is missing from its term, is there twice, is a name's or the total's, or is on an earlier line for that term, or if the question isn't out of a whole number above 0. Each is named, and there's no estimate while there's one.
- **Use** starts on. Once off, it stays off while the question's two headings stay on one line of the list. A subtotal adds up the questions in use, and is out of their full marks together. With none in use there's no estimate. Only the teacher takes a question out of use, and that never changes a total, a score, a level or her curve. The printout lists the questions used and those left out.
- **Each listed question shows both terms' averages** and the change, whenever there's an estimate. Each is rounded by itself, so they may seem a point apart. An average covers the learners who shape the estimate and have a proper mark for that question. A question is judged only with ten such marks in each term, and only if three questions have them.
- **A question stands out,** as easier or harder, if its change differs from the judged questions' median change by at least 15 points, and by more than 2.5 standard errors. That's judged on unrounded figures, and one within a billionth of a point of a limit counts as on it. While the question is in use, the Curve screen and the printout warn of it.

### The estimate

- **The method** is chained equipercentile equating, with a logistic kernel for smoothing. Its band holds the middle 90% of 400 bootstrap resamples at each mark, widening to 95% as the smaller class shrinks to ten.
- **Last term's conversion** is taken to be plain percentages, unless the teacher gives it on the Marks screen, as a mark and then a score on each line. A line such as "120, 50" means that 120 was the first mark to score 50.
- **Too few learners** are near a mark if fewer than five are within 5% of the paper, rounded up to a whole mark, of it this term or of its estimated equivalent last term. Only those who shape the estimate count. With under ten of them in a term there's no estimate. Whenever there's none, the table flags every mark.

### The curve

- **A pull** is a drag or a nudge of the curve. Arrow keys nudge a handle, by five with Shift. Delete or a double click removes one, Escape gives up a pull, and Ctrl+Z undoes one. **Plain percentages** and **Follow the estimate** start afresh.
- **To read a mark's estimate,** point at it, or type it in **Set a score…**. The levels can be edited on the same screen.
- **Her curve is set aside if the exam's full marks change,** and every screen says so. It comes back if they change back. A pull, Follow the estimate or Move up replaces it without a question, and Undo brings it back.

### Near misses

A learner who has a score is a near miss if one or two more marks, within full marks, would earn a higher level on the teacher's curve. The Learners screen counts them, and each one's row says how many marks they're short of the level just above their own, even if the curve skips that level. It needs no estimate, and none of it is printed or downloaded. Sorting by **Near miss** brings them to the top. That helps on a keyboard too, since in a long list Tab only reaches the rows that are in view.

- **Move up changes the curve,** since a mark has just one score. The learner's mark gets the lowest score of the level named, and so does any higher mark that scored less. So **everyone else on those marks moves up too,** as does anyone who's given such a mark later. The screen warns of that, and then says how many moved. Every other mark keeps its score exactly.
- **It's a pull like any other.** It shows in the table, the Curve screen lists who moved, and Undo takes it back as one step. A later pull can change it, and Move on makes it part of next term's standard.
- **It can make new near misses,** since the level now begins at a lower mark.
- **It adds a few handles,** to hold the other marks' scores where they were. Each mark that had a handle still has one.

### Moving on

**Terms → Move on to next term** makes this term, with all of its columns and its conversion, the standard for the next. It keeps the way of giving the shared questions, and empties their list. If her curve is set aside, Move on first says that it will be erased, which full marks it was for, and that plain percentages will become the standard.

The next exam may share other questions, so there's then no estimate until the teacher says which. Question by question, she writes a new list. With One subtotal, she ticks on last term's card that its subtotals are on the questions that the new exam shares. If they aren't, she pastes them again first. Only that tick answers for One subtotal, even after a new list, and she can take it back, which leaves her curve as it is. The example, terms that start from empty, and work that was saved before the page asked this need no tick.

### Saving and erasing

The marks, the levels, the curve, the way of giving the shared questions, their list and the ticks are saved. The list of pulls, and so Undo, lasts until the page is reloaded. The page asks before a file or a command erases the teacher's own marks or curve, and erases nothing if another tab has saved since it asked.

## Limits

These limits are in reading what's pasted.

- **The page knows only English headings,** and only the usual names for parts of a language exam. So it asks about "Total" beside "Phonetics total".
- **It believes a heading that has no rival.** If "Total" is only the written paper, and the real total is under "All" or isn't pasted, the results are wrong. So is the estimate, if the only likely subtotal is a section's.
- **It believes the names' headings too.** A teacher's column that's headed just Name, or a question that's headed just First, becomes part of the name. A heading with a word that it doesn't know, such as "Name on passport", isn't taken for the learner's.
- **Marks that are typed into a cell other than the name's,** such as the class's, aren't noticed.
- **A class that's pasted twice counts twice.**
- **A learner who missed one part of the exam is scored on the total that's pasted,** even if that part is marked absent in another column. Only an absence from the shared questions is noticed.
- **Question by question, a blank total is Absent** even if questions that aren't listed have marks.
- **Last term's conversion can be misread.** One in blocks side by side, with Level columns, is read from its first block alone. One headed `Reported,Raw` is read backward. The line under the box is how to check.

These limits are in the estimate, the downloads and the saved work.

- **The band only allows for the luck of who sat the exams.** It takes for granted that the shared questions were equally hard in both terms, and are typical of the whole exam. With few shared questions, a much weaker class can be taken for a harder exam, and more learners don't cure that.
- **Follow the estimate gives no marks and full marks last term's scores,** whatever the estimate says. So on a much easier exam, full marks can earn a higher level than its fair one, and **vs estimate** names whoever does.
- **Standing out is relative.** If half the shared questions or more have leaked, the median moves with them, and it may be the sound ones that stand out, as harder.
- **The table's download doesn't warn of a question that stands out.**
- **There's no backup file,** and a browser that's killed can lose its last minute of saves. Saved work that can't be read is kept under the storage key "workbook.unread", where the page can't open it.

## The code

site/src/rules/ has the rules and their claims, with no state or views. Start at workbook.stet and curve.stet.

- **What's saved** is a Workbook (workbook.stet), which has the levels, her curve and the Evidence (evidence.stet). That has a Sheet for each term, with its marks and ticks (sheet.stet). first_version.stet upgrades old saved work, and moving_on.stet has Move on.
- **Pasted text becomes learners** in this order. pasted.stet splits it into rows, and layout.stet sorts those into headings, learners and summaries. row_entry.stet reads each learner's row, with entries.stet for what a cell means and sums.stet for adding up questions. roster.stet names the learners, and tally.stet counts them. mode.stet lists where the two ways of giving the shared questions differ.
- **The rules for headings** are in three files, which go by the words in heading_words.stet. candidates.stet has the total, the subtotal, percentages, merged headings and names. headings.stet decides whether a row is headings at all. columns.stet has headings that aren't plain and later rows, and settles the columns or the doubt.
- **The estimate** starts at obstacles.stet, which says whether there can be one. equating.stet and estimate.stet work it out, and advice.stet turns it into scores. findings.stet judges the questions.
- **The results** come from awards.stet and reports.stet, and near_misses.stet has Move up.
- **The proofs about the whole workbook** are in workbook_proofs.stet. Every other claim is beside the code that it's about.

site/src/desk.stet, pulls.stet and screens.stet have the state, and site/src/views/ has the screens, each beside its styles. Tests are beside what they test, and each of the two folders has its shared helpers in helpers.tests. The rules' tests of headings are all in columns.tests.

It uses Stet's look, data_table, undo, uploads, icons, tabs, menus, dialog, toasts, tooltips and shortcuts. Stet has no part for charts, so that's drawn in SVG. Marks go in a text box, and not in data_table's grid, because the grid refuses a whole paste that doesn't fit its rows or has one bad cell. The list of questions is a text box for the same reason.
