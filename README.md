# Fair Exam Conversion

A page for a teacher who writes a new exam each term and wants a pass to mean the same every time. From the questions that two exams share, it estimates which was harder. She drags her own conversion from raw marks to reported scores over that estimate, sees whose level changes, and prints the table.

It has no server, and the marks stay in the browser. It's written in Stet, whose pages are experimental, and it has only been tried in Chromium.

    stet run --watch    # serves it, and needs Node 22.15 or later
    stet test
    stet prove

## Using it

It opens on two invented terms. **Paste your own** clears them.

1. **Marks.** To have the page add up the shared questions, see [Question by question](#question-by-question). Otherwise, for each term, paste or open three columns: name, total, and subtotal on the shared questions. With headings such as Name, Total and Shared on the first line, they can be in any order, among others, and the page says which it took. It never takes a column that's headed as percentages, and it asks if the [headings](#which-column-is-which) leave a doubt, or a row is too short for them. If last term's scores weren't plain percentages, give its conversion too, as a mark and then a score on each line. A line such as "120, 50" means that 120 was the first mark to score 50.
2. **Curve.** Drag the solid line toward the blue band, or press **Follow the estimate**. Arrow keys nudge a handle (by five with Shift), Delete or a double click removes one, Escape gives up a pull, and Ctrl+Z undoes one. To read a mark's estimate, point at it, or type it in **Set a score…**. The levels can be edited here.
3. **Learners.** Search, sort or download everyone's results, and move a [near miss](#near-misses) up a level.
4. **Table.** Print or download the conversion table.

**Terms → Move on to next term** makes this term and its conversion the standard for the next. The next exam may share other questions with it, so there's then no estimate until the teacher ticks, on last term's card, that its subtotals are on the questions that the new exam shares. If they aren't, she pastes them again first. Only that tick answers the question, and she can take it back, which leaves her curve as it is. The example, terms that start from empty, and work that was saved before the page asked this need no tick.

The marks, the levels and the curve are saved. The list of pulls lasts until the page is reloaded. The page asks before a file or a command erases the teacher's own marks or curve, and erases nothing if another tab has saved since it asked. If the exam's full marks change, her curve is set aside until they change back or a pull replaces it, and every screen says so. Move on then says that this curve will be erased, which full marks it was for, and that plain percentages will become the standard.

## Which column is which

Capitals never matter. When the page *asks*, no row of that term gets a score or shapes the estimate, and the Marks screen says how to settle the doubt.

- **The total** could be under any heading with Total, Mark, Score, Raw or Exam in it, apart from a few such as Subtotal, Remarks and "Exam date". If several could be, the page takes one that's just "Total", and only if the others name parts, as "Reading total" and "Question 2 total" do. Otherwise it asks, and names them. A column of numbers under Overall, Final, Result, Points or Sum is a rival too, though it's never taken.
- **The shared subtotal** could be under any heading with Shared, Anchor, Common or Subtotal in it. If several could be, the page takes one that's just "Shared". Otherwise it asks, and names them. Question by question reads no such column, and doesn't ask about it.
- **Percentages** are never taken, and are never rivals.
- **Merged headings.** The page asks if the heading of the total or the subtotal is followed by one or more blank headings, and any of those has a number under it. In Question by question that goes for the total.
- **Names** come only from columns that are headed as the learner's: Name, Learner, Student, Pupil or Candidate, singular or plural, "Student name" and the like, or parts such as First, "First name" and Surname. Several are joined in their order, but a bare Student or the like is left out if others have the whole name, since it may have the learners' numbers. "Teacher name", "Course name", Username or a question's heading is never added. With no such heading, the names are in the first column, unless that has the totals or the subtotals. The Marks screen always says where they're read from.
- **A later row of headings,** as over a second class, leaves a doubt if it moves the names, the total or the subtotal.

Headings can't always settle which column is which, so check the ones that the Marks screen names.

- The page knows only English headings, and only the usual names for parts of a language exam. So it asks about "Total" beside "Phonetics total".
- It believes a heading that has no rival. If "Total" is only the written paper, and the real total is under "All" or isn't pasted, the results are wrong. So is the estimate, if the only likely subtotal is a section's.
- It believes the names' headings too. A teacher's column that's headed just Name, or a question that's headed just First, becomes part of the name. A heading with a word that it doesn't know, such as "Name on passport", isn't taken for the learner's.

## Which marks count

- **Marks are whole,** on an exam out of at most 500, and scores run from 0 to 100. A row with 34.5 is named and left out, and never rounded.
- **Marks that are typed after a name aren't an absence.** If a row's total is blank, and its name, or a part of it, ends in a comma or a semicolon and then a number, as in "Zoe, 41, 13", the line is named and left out until it's corrected. "Costa, Ana" and "Student 12" are just absent. Marks that are typed into another cell, such as the class's, aren't noticed.
- **A total of 0 is left out until the teacher ticks it,** since a spreadsheet adds up an absent learner's empty cells to 0. A tick lasts while she changes other learners' rows one at a time. She's asked again if its own row changes or has an exact twin, if several learners' rows change at once, or if she opens a file.
- **A total with a blank subtotal** gets a score, but doesn't shape the estimate. One whose shared questions are marked absent is left out until she corrects it.
- **A subtotal of 0 waits for a tick of its own,** if the total is above 0, since the learner may have missed the shared questions. Until then they keep their score and level, but don't shape the estimate, and every screen says how many subtotals are waiting. The tick lasts just as the one for a total of 0 does. A ticked total of 0 needs no second tick.
- **Summary rows are skipped,** and the Marks screen names their lines. A row is one if its whole name, ignoring capitals and a closing colon or full stop, is Average, Class average, Mean, Median, Total, Totals, Sum, Out of, Full marks, Max marks, Maximum, Minimum, Highest or Lowest. A learner of such a name needs a fuller one. Max and Min are learners. Any other summary row still counts as a learner, and so does one whose label isn't in the column of names. A first line such as "Total, Shared, Name" is still the headings.

## Question by question

The Marks screen offers **One subtotal**, which is the default and is described above, or **Question by question**, where the page adds up the subtotals. Switching erases no marks and no list. The choice, the list and its ticks are saved.

- **Both terms need headings.** Names and totals are found [as above](#which-column-is-which), and no Shared column is needed. The total's heading has to be a plain one, such as Total or Raw mark, since "Spring total" leaves a doubt beside other columns of numbers. A second row of headings leaves a doubt too, unless it's just like the first. A row may leave off the cells after its total, but one with three cells or fewer is too short, unless its total is the second.
- **The list** has a line for each shared question: last term's heading, this term's, and what it's out of, as in "Q3, Q7, 5". The page never pairs columns itself. Headings match whole, ignoring capitals and outer spaces, and may be numbers.
- **A line is faulty** if a heading is missing from its term, is there twice, is a name's or the total's, or is on an earlier line for that term, or if the question isn't out of a whole number above 0. Each is named, and there's no estimate while there's one.
- **Use** starts on. Once off, it stays off while the question's two headings stay on one line of the list. A subtotal adds up the questions in use, and is out of their full marks together. With none in use there's no estimate. Only the teacher takes a question out of use, and that never changes a total, a score, a level or her curve.
- **A blank is never 0.** If a question in use is blank, absent, not whole or out of range, or the subtotal is more than the total, the learner keeps their score but doesn't shape the estimate. The Marks screen names the line and those questions, and the other screens and the printout count these learners.
- **A mark above 0 on any listed question,** used or not, beside a total that's blank, absent or 0, leaves the row out until it's corrected. That includes a mark such as 2.5, and one on a faulty line's question. Any other total of 0 waits for its tick, even if its questions are marked absent.
- **A subtotal of 0 waits for its tick,** as above. Editing the list, or switching, clears those ticks in both terms. Taking a question in or out of use doesn't.
- **Averages.** Whenever there's an estimate, each listed question shows both terms' averages and the change, each rounded by itself, so they may seem a point apart. An average covers the learners who shape the estimate and have a proper mark for that question. A question is judged only with ten such marks in each term, and only if three questions have them.
- **A question stands out,** as easier or harder, if its change differs from the judged questions' median change by at least 15 points, and by more than 2.5 standard errors. That's judged on unrounded figures. While it's in use, the Curve screen and the printout warn of it. The printout lists the questions used and those left out.
- **Move on** keeps the choice and all of this term's columns, and empties the list. A new list takes the place of the tick on last term's subtotals, which One subtotal still needs.

**Terms** has a second example, with a leaked question. **Clear both terms** and **Paste your own** go back to One subtotal.

## Near misses

A learner who has a score is a near miss if one or two more marks, within full marks, would earn a higher level on the teacher's curve. The Learners screen counts them, and each one's row says how many marks they're short of the level just above their own, even if the curve skips that level. It needs no estimate, and none of it is printed or downloaded. Sorting by **Near miss** brings them to the top. That helps on a keyboard too, since in a long list Tab only reaches the rows that are in view.

- **Move up changes the curve,** since a mark has just one score, and a higher mark never earns a lower one. The learner's mark gets the lowest score of the level named, and so does any higher mark that scored less. So **everyone else on those marks moves up too,** as does anyone who's given such a mark later. The screen warns of that, and then says how many moved. Every other mark keeps its score exactly.
- **It's a pull like any other.** It shows in the table, the Curve screen lists who moved, and Undo takes it back as one step until the page is reloaded. A later pull can change it, and **Plain percentages** and **Follow the estimate** start afresh. It replaces a curve that's set aside, and **Move on** makes it part of next term's standard.
- **It can make new near misses,** since the level now begins at a lower mark.
- **It adds a few handles,** to hold the other marks' scores where they were. Each mark that had a handle still has one.

## Limits

- **Too few** means fewer than five learners within 5% of the paper, rounded up to a whole mark, in either term. With under ten learners in a term there's no estimate. Whenever there's none, the table flags every mark.
- **Follow the estimate gives no marks and full marks last term's scores,** whatever the estimate says. So on a much easier exam, full marks can earn a higher level than its fair one, and **vs estimate** names whoever does.
- **With few shared questions, a much weaker class can be taken for a harder exam.** The band doesn't allow for that, and more learners don't cure it.
- **A learner who missed one part of the exam is scored on the total that's pasted,** even if that part is marked absent in another column. Only an absence from the shared questions is noticed.
- **Standing out is relative.** If half the shared questions or more have leaked, the median moves with them, and it may be the sound ones that stand out, as harder.
- **Last term's conversion can be misread.** One in blocks side by side, with Level columns, is read from its first block alone. One headed `Reported,Raw` is read backward. The line under the box is how to check.
- **A class that's pasted twice counts twice.**
- **Question by question, a blank total is Absent** even if questions that aren't listed have marks.
- **The table's download doesn't warn of a question that stands out.**
- **There's no backup file,** and a browser that's killed can lose its last minute of saves. Saved work that can't be read is kept under the storage key "workbook.unread", where the page can't open it.

## Its rules

Each rule is proved only as far as its line says. These gaps apply to them all:

- **Reading what's pasted is only tested.** That includes splitting it into cells, choosing the columns, reading a number, knowing the words for an absence, and accepting every good row. If the page takes the wrong column, the proofs still hold and the results are wrong, so check the columns that the Marks screen names.
- **The screens are only tested.** That includes what each button, drag and tick does, Undo, and all that's shown, counted, printed, downloaded, saved or erased.
- **The estimate is only tested,** as described below. So is each mark's *fair score*, which is what its equivalent mark scored last term.
- **It isn't proved that the page always gives an answer,** and never stops with an error.

| Rule | What's proved | What else is only tested |
|-|-|-|
| Every possible mark has exactly one whole score | The table lists each mark from 0 to full marks once, with the curve's score and that score's level. Between two handles, the score is the nearest to the line. Each learner gets the score and level of their own mark | |
| A higher mark never earns a lower score | No curve or table gives a higher mark a lower score or level. A pull gives its mark the score that was asked for, and only moves the handles in its way | Refusing a saved curve that falls |
| Stretches with too few learners are flagged | A mark is flagged exactly if fewer than five learners are near it this term, or near its estimated equivalent last term. Only those who shape the estimate count. With under ten in a term there's no estimate, and then every mark is flagged. The flags reach the table and each learner's result | That enough learners do get an estimate |
| An absence is never a zero | A cell with no digit never becomes a mark. A learner with no mark gets no score or level, and doesn't shape the estimate. A total of 0 counts only if that learner's name is ticked, and no two learners are given the same name | |
| No 0 shapes the estimate without a tick | Each total or subtotal of 0 that shapes the estimate has its tick. After an edit to the marks, a 0 counts only if the very same row was ticked, and at most one other row has gone and one has come. Editing the list of questions, or switching to or from it, clears the ticks on subtotals and erases no marks | That a tick does last, and that opening a file clears that term's ticks |
| A summary row changes no result, count or estimate, if it has one of the names [above](#which-marks-count) | A row that the page takes for a summary never becomes a learner. No other row is skipped, apart from the headings | Knowing those names, and that such a row doesn't affect how the others are read |
| When the page asks about the headings, no row of that term gets a score or shapes the estimate | If it finds a doubt, or gives any one row that reason, every row of that term is left out | When there's a doubt, which headings are named, and where the names are read from |
| No command erases her curve without saying so first | Move on hands over her own curve unless it's set aside, which is exactly when another is in use | That Move on's question then says so, that the other commands in **Terms** do, and that Cancel changes nothing. A pull replaces the curve without a question, and Undo brings it back |
| Each pull lists whose level changes | Given the curves before and after, the list has everyone whose level differs and nobody else, with their scores and levels | That each pull compares the right two curves |
| A pass means the same from term to term, if the teacher follows the estimate | Move on hands over the curve in use, with the same levels, marks and ticks. In a table that's typed for last term, each listed mark gets its listed score, and no mark below a listed pass mark passes. Follow the estimate gives each mark the level of its fair score, and comes within a point of that score, except that 0 and full marks score what they did last term. The curve behind **vs estimate** has every fair score exactly | That the fair scores are right, on which the rule itself rests. Also that a carried table reads back once it's edited, and upgrading the first version's saved work |
| After Move on, there's no estimate until last term's subtotals are confirmed, or there's a new list | Move on leaves them unconfirmed, and empties the list of questions. No marks then give an estimate, with One subtotal or Question by question | That only the tick confirms them, and that it or a new list brings the estimate back |
| Question by question, the estimate rests on the same questions in both terms, as if added up by hand | Each subtotal that counts is the sum of that learner's marks on the questions in use, all of them whole and in range. Every faulty line of the list is reported, and no other. There's no estimate while there's one, or while no question is in use | What the subtotals are out of, and that the estimate equals One subtotal's for the same sums |
| Use never changes a total, a score, a level or the curve | Taking a question in or out of use changes no learner's mark, no other question's Use, and neither the curve nor the levels. After an edit to the list, a question is out of use exactly if it was before and its two headings are still listed | |
| A question that stands out is named | Only which questions are judged: those with ten marks in each term, if at least three have | Whether one stands out, and the marks and figures behind that. A figure within a billionth of a point of a limit counts as on it |
| A near miss is one or two marks short of a higher level | A learner who has a mark is a near miss exactly if one or two more, within full marks, would earn a higher level. Their row has the fewest that would do, and the level just above their own | |
| Move up never lowers a score, and never changes a raw mark or the estimate | No score falls. The learner's mark gets the lowest score of the level named, and so does any higher mark that scored less. Every other mark keeps its score exactly | That no raw mark or estimate changes, that Undo puts every score back, and that few handles are added |

The estimate is chained equipercentile equating, with a logistic kernel for smoothing. Its band holds the middle 90% of 400 bootstrap resamples at each mark, widening to 95% as the smaller class shrinks to ten. The tests compare the estimate with cases worked by hand, with a separate program's figures, and with simulated classes whose true answer is known. For classes of 10 to 25, the band held the first mark of Pass, Merit and Distinction in 87% to 93% of those. Their abilities are bell-shaped, and a real class's may not be. The band only allows for the luck of who sat the exams. It takes for granted that the shared questions were equally hard in both terms, and are typical of the whole exam.

## The code

- site/src/rules/ has the rules and their claims, with no state or views. Start at curve.stet and workbook.stet. columns.stet chooses the columns, by the words in heading_words.stet. near_misses.stet has Move up. printed.stet follows the claims from the workbook to the table's rows, and added_up.stet from the list of questions to each learner.
- site/src/desk.stet, pulls.stet and screens.stet have the state.
- site/src/views/ has the screens, each beside its styles and its page tests.

It uses Stet's look, data_table, undo, uploads, icons, tabs, menus, dialog, toasts, tooltips and shortcuts. Stet has no part for charts, so that's drawn in SVG. Marks go in a text box, and not in data_table's grid, because the grid refuses a whole paste that doesn't fit its rows or has one bad cell. The list of questions is a text box for the same reason.
