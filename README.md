# Fair Exam Conversion

A page for a teacher who writes a new exam each term and wants a pass to mean the same every time. From the questions that two exams share, it estimates which was harder. She drags her own conversion from raw marks to reported scores over that estimate, sees whose level changes, and prints the table.

It has no server, and the marks stay in the browser. It's written in Stet, whose pages are experimental, and it has only been tried in Chromium.

    stet run --watch    # serves it, and needs Node 22.15 or later
    stet test
    stet prove

## Using it

It opens on two invented terms. **Paste your own** clears them.

1. **Marks.** For each term, paste or open three columns: name, total, and subtotal on the shared questions. With headings, they can be in any order, among others. If last term's scores weren't plain percentages, give its conversion too.
2. **Curve.** Drag the solid line toward the blue band, or press **Follow the estimate**. Arrow keys nudge a handle (by five with Shift), Delete or a double click removes one, Escape gives up a pull, and Ctrl+Z undoes one. The levels can be edited here.
3. **Learners.** Search, sort or download everyone's results.
4. **Table.** Print or download the conversion table.

**Terms → Move on to next term** makes this term and its conversion the standard for the next. The marks, the levels and the curve are saved. The list of pulls lasts until the page is reloaded.

## Open questions

The brief leaves these open, and a school may want other answers.

- **Are there half marks?** The page takes whole marks, on an exam out of at most 500, and reports scores from 0 to 100. A row with 34.5 is named and left out, and never rounded.
- **Is a total of 0 real?** A spreadsheet adds up an absent learner's empty cells to 0, so each 0 is left out until the teacher ticks it. So is a total whose shared questions are marked absent, until she corrects it. A total with a blank subtotal gets a score, but doesn't shape the estimate.
- **How few is too few?** Fewer than five learners within 5% of the paper, in either term. With under ten learners in a term there's no estimate, and the table flags every mark.

## Its rules

| Rule | Proved | Only tested |
|-|-|-|
| Every possible mark has exactly one whole score | The curve in use runs from 0 to this term's full marks. The table's rows list each mark once, with that curve's score and its level | That a score between two handles is the nearest to the line |
| A higher mark never earns a lower score | No curve gives a higher mark a lower score or level, however it's pulled. A pull gives its mark just the score that was asked for | Turning a drag or a key into a pull, and refusing a saved curve that falls |
| Stretches with too few learners are flagged | A mark is in a flagged stretch exactly if fewer than five learners are near it this term, or near its equivalent last term | Finding those equivalents, and carrying the flags to the chart and the tables |
| An absence is never a zero | A cell that's read as blank or absent never becomes a mark, and a total of 0 counts only if it's confirmed. A learner with no mark has no score or level, and is left out of the group that the estimate is given | Splitting pasted text into cells, knowing the words for an absence, and matching a tick to its learner |
| Each pull lists whose level changes | For any two curves, the list has everyone whose level differs and nobody else, with their own scores and levels | That each pull compares the right two curves |

What the page draws, prints and downloads is only tested.

So is the estimate. It's chained equipercentile equating, with a logistic kernel for smoothing, and its band holds the middle 90% of 400 bootstrap resamples at each mark. The tests compare it with cases worked by hand, with a separate program's figures, and with simulated classes whose true answer is known. The band only allows for the luck of who sat the exams. It takes for granted that the shared questions were equally hard in both terms, and are typical of the whole exam.

## The code

- site/src/rules/ has the rules and their claims, with no state or views. Start at curve.stet and workbook.stet.
- site/src/desk.stet, pulls.stet and screens.stet have the state.
- site/src/views/ has the screens, each beside its styles and its page tests.

It uses Stet's look, data_table, undo, uploads, icons, tabs, menus, dialog, toasts, tooltips and shortcuts. Stet has no part for charts, so that's drawn in SVG. Marks go in a text box, and not in data_table's grid, because the grid refuses a whole paste that doesn't fit its rows or has one bad cell.
