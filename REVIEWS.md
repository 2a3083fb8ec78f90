# Reviews

## 2027-01-09, of 03b267c

I found four bugs. None is in Move up, the curve or the estimate's arithmetic.

### What I tried

I drove the built page in Chromium.

- **The proved rules,** in some 280 random steps against a separate model, on exams out of 1 to 500: Move up, drags, held keys, typed scores, new levels, Undo, Redo and reloads. Both downloads, the near misses and each pull's list always agreed. After Move on, the same class got the same levels from Follow the estimate.
- **Reading marks:** about 60 sheets with odd headings, summary rows, quotes, separators and repeated names, and files that were cut short, had a byte order mark or weren't UTF-8.
- **Saved work:** two tabs, a save during a drag or a question, full storage, damaged work, and ticks while typing.
- **Printing** the results and the table to PDF, and Move up by touch on a phone's screen.
- **Size:** with 5,000 learners a term on an exam out of 500, the estimate takes about 3 s. With 2,000 and 100 questions it takes 2 s. For 300, Question by question gave the same estimate as subtotals added by hand.

### Bugs, worst first

Each starts from **Paste your own**, with both exams out of 60. "The twelve" are the learners of TICKET.md's case 7: totals from 26 to 37 last term and from 20 to 31 this term, and subtotals from 4 to 15.

**1. Where two headings could be the total, it takes the wrong one without asking, and learners get wrong levels.** Paste one of these as this term's marks. The last needs Question by question.

| Headings | Row | Right | The page gave |
|-|-|-|-|
| `Name,Total,Oral,Grand total,Shared` | `Ana,26,15,41,13` | Mark 41, score 68, Pass | Mark 26, score 43, Repeat |
| `Name,Total marks,Marks obtained,Shared` | `Ana,60,20,5` | Mark 20, score 33, Repeat | Mark 60, score 100, Distinction |
| `Name,Question 2a,Question 2b,Question 2 total,Final mark` | `Ana,3,5,8,41` | Mark 41, score 68, Pass | Mark 8, score 13, Repeat |

It should give the right answer or ask, since README.md says that "it asks if the headings leave a doubt". It asks nothing, and the wrong results go into the download. A small gray line on the Marks screen does name the column, but in the first two that name looks right. `Name,Q1,Q2,Total,Oral,Grand total` goes the same way in Question by question.

**2. It takes a section's Subtotal over a column that's headed as shared, and the estimate is wrong.** Last term is the twelve. This term is the twelve under `Name,Subtotal,Total,Shared Qs`, with a Subtotal from 8 to 19, so from `Ann,8,20,4` to `Lou,19,31,15`.

- **Right:** Pass from 24, Merit from 36 and Distinction from 45, as it gives when the last heading is `Shared`. Or else it should ask, as in bug 1.
- **The page** estimated 20, 32 and 40, and asked nothing. The gray line says that shared subtotals are read from “Subtotal”. `Shared items` does the same.

**3. Move on erases a curve that's set aside, without saying so.** Paste the twelve, and press Follow the estimate, so that Pass begins at 24. On the Marks screen, change this term's exam to be out of 80, as she might for the next exam. Then choose Move on to next term.

- **Right:** the curve is kept, or the question says that it will be lost. README.md says that the page asks before a command erases her curve, and that it's set aside until the full marks change back or a pull replaces it.
- **The page** said "This term's marks and conversion become last term's. The marks from last term are erased." The Marks screen has no notice of a curve that's set aside. Plain percentages out of 80 became the standard, with Pass from 40. Her curve is gone from the saved work, Undo is off, and changing either exam back to 60 doesn't restore it.

**4. Any column with "name" in its heading is added to the learner's name.** Paste `Name,Teacher name,Total,Shared` and `Ana,Mr Jones,41,13`.

- **Right:** the learner is "Ana", since README.md allows other columns beside the three.
- **The page** gave the result to "Ana Mr Jones". Username, Course name and `Q1 (name the parts)` are added too. Under that last heading a row of averages becomes a learner called "Average 4", and isn't skipped.

### For the owner to decide

These are as README.md or a ticket says, but each could hurt.

1. **Move up lowers next term's pass mark too.** Letting one learner through on 28 makes 28 the standard after Move on, and its question doesn't mention that. Each Move up can also make new near misses: five presses took the twelve from two passes to twelve, and the standard from 30 to 20.
2. **A Move up is easily lost.** Plain percentages drops every one without asking, and after a reload there's no Undo, and no record of who was let through.
3. **A summary row with any other label counts as a learner, with no notice.** Adding `Max,60,20`, `Points possible,60,20` or just `,60,20` to the twelve moves Merit's estimate from 36 to 59. Each gets a Distinction, the last as "Unnamed".
4. **A class that's pasted twice counts twice.** Five learners a term then get an estimate, which needs ten. Only the Marks screen mentions the repeated names.
5. **Someone who sat can be reported as Absent.** Under `Name,Q1,Q2,Q3,Total`, with just Q1 listed, `Cy,0,9,8,` is Absent in the download, and the line isn't named.
6. **Follow the estimate gives full marks 100 on a much easier exam.** With this term's totals from 49 to 60, mark 59 scores 60 and passes, while mark 60 gets a Distinction. Its fair score is 62.
7. **Last term's conversion can be read backward.** `Reported,Raw` and then `50,33` is accepted, and puts Pass at 53 for 33. The line under the box does show that.
8. **The table's download has no warning of a question that stands out,** though the printout has.

## 2027-01-09, a second look, of a0d00f1

The code is the same as above, so those four bugs are still open. I found four more, all in reading what's pasted.

### What I tried

I drove the built page in Chromium, where the first review hadn't.

- **Reading:** merged headings, other headings for the names, marks typed into a pasted row, huge and oddly written numbers, and eight ways of giving last term's conversion.
- **The estimate:** 210 simulated pairs of classes that sat the same exam, and 120 lopsided, split or nearly uniform pairs, on exams out of 1 to 500. None of the 120 gave an error, or a table that fell or missed a mark.
- **Saved work:** I built three earlier versions, saved work in each after a Move on, and opened it in this one. Both downloads and the ticks were the same. Going Back to the page after another tab had saved lost nothing, and blocked storage is reported.
- **Controls:** bad numbers in the fields, adding and removing levels, Ctrl+Z in a dialog and in the marks, typing by an input method, letting go outside the chart, and sorting and searching around a Move up.
- **Long lists:** all of 2,500 learners and 501 marks reach the printout, and all of 250 questions get their Use tick.

### Bugs, worst first

Each starts from **Paste your own**, with both exams out of 60, and the twelve as last term. A ⇥ is a tab.

**1. Under merged headings it takes a group's first column for the total, and learners get wrong levels.** Paste this as this term's marks. It's what a spreadsheet copies when "Marks" and "Shared" each span three columns.

    Name⇥Marks⇥⇥⇥Shared⇥⇥
    ⇥Reading⇥Writing⇥Total⇥Q1⇥Q2⇥Total
    Kim⇥15⇥15⇥30⇥7⇥7⇥14

- **Right:** Kim has mark 30, score 50 and Pass. Or else it should ask, since README.md says that it does "if the headings leave a doubt".
- **The page** gave mark 15, score 25 and Repeat, in the download too, and took Q1 for the subtotal. With all twelve laid out so, nobody passed, and it estimated 16, 28 and 37, where 24, 36 and 45 are right.
- **Nothing points to the columns.** The gray line names “Marks” and “Shared”, which looks right. Line 2 is named only as a learner, "Unnamed", whose total isn't a number. Once she deletes that line, there's no notice at all, and the results are the same.

**2. It can miss the column of names without saying so. The results then have no names, and a summary row changes the estimate.** Paste this term's twelve, numbered, under a row of full marks:

    No,Learners,Total,Shared
    ,Out of,60,20
    1,Ann,20,4
    …
    12,Lou,31,15

- **Right:** Ann to Lou, with line 2 skipped, and an estimate of 24, 36 and 45. It gives that if the heading is `Learner`. Or else it should ask. README.md says that the columns can be in any order, among others, that "the page says which it took", and that "Out of" is skipped.
- **The page** called the learners "1" to "12", and gave the summary row a Distinction as "Unnamed". Merit's estimate went to 59, and Distinction's was never reached. It asked nothing, and it never says which column has the names. `Students` and `Participant` do the same.
- **Other headings lose the name too.** `First,Surname,Total,Shared` turns Ana Costa and Rui Costa into "Costa" and "Costa (2)". `Student,Teacher name,Total,Shared` with `Ana,Jones,41,13` gives Ana's result to "Jones". In the first review's bug 4, the learner's own name was at least kept.

**3. If last term's conversion is in blocks side by side, as the page prints it, only the first block is read.** With the twelve as this term, paste this as last term's conversion:

    Mark,Score,Level,Mark,Score,Level
    0,0,Repeat,24,50,Pass
    12,25,Repeat,60,100,Distinction

- **Right:** last term's Pass is from 24, as the table says, so this term's is estimated from 18. Or else it should refuse the table, as it does such blocks without their Level columns.
- **The page** accepted it, put last term's Pass at 28, and estimated this term's at 22. A whole table of 61 marks in four blocks gave the same. The only sign is the gray line under the box, which says "Pass from mark 28".

**4. Marks that are typed into a pasted blank row make the learner Absent.** Paste `Name⇥Total⇥Shared` and `Zoe⇥⇥`, for a learner who sits late. The box can't take a tab from the keyboard, so click after "Zoe" and type `, 41, 13`, as the box's own sample does. The line now looks like `Zoe, 41, 13`.

- **Right:** mark 41, score 68 and Pass, or else the line is named as unclear.
- **The page** counted her as absent, and named no line. The download has `"Zoe, 41, 13",,,Absent,`.

### For the owner to decide

1. **A weaker class can be taken for a harder exam, if few questions are shared.** I gave both terms the very same exam of 60 one-mark questions, on which Pass should stay at 30, and made this term's class a standard deviation weaker. The table has 30 trials a row. Only the last row ever warned of a loose link when it said "harder", in 5 of its 13. This comes with the method, but README.md's "87% to 93%" could lead her to trust the band here.

   | Learners a term | Shared marks | Said "a harder exam" | The band held 30 | Average estimate |
   |-|-|-|-|-|
   | 90, and no weaker | 10 | 1 | 30 | 30.1 |
   | 90 | 20 | 6 | 27 | 29.5 |
   | 90 | 10 | 9 | 25 | 28.5 |
   | 300 | 10 | 20 | 15 | 28.3 |
   | 90 | 6 | 13 | 23 | 27.5 |

2. **Missing one part of the exam counts as 0 for that part.** Under `Name,Written,Oral,Total,Shared`, the row `Nia,20,absent,20,12` gets score 33 and Repeat, and shapes the estimate. Its line isn't named, though it would be if the shared questions were marked absent. The page reads only the total, but SPEC.md says that an absence is never a zero.
3. **Long names are cut off beside Move up.** In a window 1,400 pixels wide, "Mohammed Abdul Rahman" and "Mohammed Abdul Rahim" both show as "Mohammed Abdul R…", and pointing at one shows no more. She could move the wrong one up. The printout and the download have whole names.
