# Reviews

## 2027-01-09, of 03b267c

I found four bugs. None is in Move up, the curve or the estimate's arithmetic.

### What I tried

I drove the built page in Chromium.

- **The proved rules,** in some 280 random steps against a separate model, on exams out of 1 to 500: Move up, drags, held keys, typed scores, new levels, Undo, Redo and reloads. Both downloads, the near misses and each pull's list always agreed. After Move on, the same class got the same levels from Follow the estimate.
- **Reading marks:** about 60 sheets with odd headings, summary rows, quotes, separators and repeated names, and files that were cut short, had a byte order mark or weren't UTF-8.
- **Saved work:** two tabs, a save during a drag or a question, full storage, damaged work, and ticks while typing.
- **Printing** the results and the table to PDF, and Move up by touch on a phone's screen.
- **Size:** with 5,000 learners a term on an exam out of 500, the estimate takes about 3 s. With 2,000 and 100 questions it takes 2 s. For 300, Question by question gave the same estimate as subtotals added by hand.

### Bugs, worst first

Each starts from **Paste your own**, with both exams out of 60. "The twelve" are the learners of TICKET.md's case 7: totals from 26 to 37 last term and from 20 to 31 this term, and subtotals from 4 to 15.

**1. Where two headings could be the total, it takes the wrong one without asking, and learners get wrong levels.** Paste one of these as this term's marks. The last needs Question by question.

| Headings | Row | Right | The page gave |
|-|-|-|-|
| `Name,Total,Oral,Grand total,Shared` | `Ana,26,15,41,13` | Mark 41, score 68, Pass | Mark 26, score 43, Repeat |
| `Name,Total marks,Marks obtained,Shared` | `Ana,60,20,5` | Mark 20, score 33, Repeat | Mark 60, score 100, Distinction |
| `Name,Question 2a,Question 2b,Question 2 total,Final mark` | `Ana,3,5,8,41` | Mark 41, score 68, Pass | Mark 8, score 13, Repeat |

It should give the right answer or ask, since README.md says that "it asks if the headings leave a doubt". It asks nothing, and the wrong results go into the download. A small gray line on the Marks screen does name the column, but in the first two that name looks right. `Name,Q1,Q2,Total,Oral,Grand total` goes the same way in Question by question.

**2. It takes a section's Subtotal over a column that's headed as shared, and the estimate is wrong.** Last term is the twelve. This term is the twelve under `Name,Subtotal,Total,Shared Qs`, with a Subtotal from 8 to 19, so from `Ann,8,20,4` to `Lou,19,31,15`.

- **Right:** Pass from 24, Merit from 36 and Distinction from 45, as it gives when the last heading is `Shared`. Or else it should ask, as in bug 1.
- **The page** estimated 20, 32 and 40, and asked nothing. The gray line says that shared subtotals are read from “Subtotal”. `Shared items` does the same.

**3. Move on erases a curve that's set aside, without saying so.** Paste the twelve, and press Follow the estimate, so that Pass begins at 24. On the Marks screen, change this term's exam to be out of 80, as she might for the next exam. Then choose Move on to next term.

- **Right:** the curve is kept, or the question says that it will be lost. README.md says that the page asks before a command erases her curve, and that it's set aside until the full marks change back or a pull replaces it.
- **The page** said "This term's marks and conversion become last term's. The marks from last term are erased." The Marks screen has no notice of a curve that's set aside. Plain percentages out of 80 became the standard, with Pass from 40. Her curve is gone from the saved work, Undo is off, and changing either exam back to 60 doesn't restore it.

**4. Any column with "name" in its heading is added to the learner's name.** Paste `Name,Teacher name,Total,Shared` and `Ana,Mr Jones,41,13`.

- **Right:** the learner is "Ana", since README.md allows other columns beside the three.
- **The page** gave the result to "Ana Mr Jones". Username, Course name and `Q1 (name the parts)` are added too. Under that last heading a row of averages becomes a learner called "Average 4", and isn't skipped.

### For the owner to decide

These are as README.md or a ticket says, but each could hurt.

1. **Move up lowers next term's pass mark too.** Letting one learner through on 28 makes 28 the standard after Move on, and its question doesn't mention that. Each Move up can also make new near misses: five presses took the twelve from two passes to twelve, and the standard from 30 to 20.
2. **A Move up is easily lost.** Plain percentages drops every one without asking, and after a reload there's no Undo, and no record of who was let through.
3. **A summary row with any other label counts as a learner, with no notice.** Adding `Max,60,20`, `Points possible,60,20` or just `,60,20` to the twelve moves Merit's estimate from 36 to 59. Each gets a Distinction, the last as "Unnamed".
4. **A class that's pasted twice counts twice.** Five learners a term then get an estimate, which needs ten. Only the Marks screen mentions the repeated names.
5. **Someone who sat can be reported as Absent.** Under `Name,Q1,Q2,Q3,Total`, with just Q1 listed, `Cy,0,9,8,` is Absent in the download, and the line isn't named.
6. **Follow the estimate gives full marks 100 on a much easier exam.** With this term's totals from 49 to 60, mark 59 scores 60 and passes, while mark 60 gets a Distinction. Its fair score is 62.
7. **Last term's conversion can be read backward.** `Reported,Raw` and then `50,33` is accepted, and puts Pass at 53 for 33. The line under the box does show that.
8. **The table's download has no warning of a question that stands out,** though the printout has.
