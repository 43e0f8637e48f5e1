# Blind Stock Count Sheet

A stocktaking sheet that hides what the records expect, allows for goods that move while you count, and tells likely mix-ups from real losses. It runs in the browser, with no server. To see it work, press **Try the practice stockroom**, which draws shelves for you to count.

1. **Set up.** Paste a stock list, or choose a CSV file, which is read without being shown. It needs the columns Shelf, SKU, Unit cost and Expected, and may have Item and Case size.
2. **Count** in shelf order. Type `40`, `3 cases plus 4`, `3c4` or `5x8 - 1`, and press Enter. Each count gets a time, which you can correct if you counted on the printed sheet. **Add a found item** is for goods on a shelf that doesn't list them.
3. **Paste movements,** as Reference, Time, Type, SKU, Quantity and Shelf, or in any order under a header. Rows that can't be used stay in the box, and say why.
4. **Finish.** Large differences come back as empty recount cells. Then close the count, for a report of the likely mix-ups and the remaining adjustments, which you can print or download.

It's written in Stet, whose pages are experimental, and it has only been tried in Chromium.

    stet run --watch    # serves the page, with Node 22.15 or later
    stet prove          # proves the claims
    stet test           # runs the tests, some of them in Chromium
    stet release        # writes the site to site/dist

## The rules that it keeps

The proofs are about the functions in site/src/rules, for calls that return.

| Rule | Proved | Only tested |
|-|-|-|
| Expected quantities stay hidden until the count is closed. | An open count gives out no findings, which are what the report is made from. A closed one refuses changes to its counts, movements and lines. | That nothing else shows them. They're in a private field, and two counts with different records draw the same screens. |
| Each movement is applied exactly once. | A line never holds two receipts, or two shipments, with one reference, and an open count accepts any other. On a counted line, each movement since the records changes what was expected if it came before the count, and otherwise what's on hand. | Reading the log, and finding each row's line and time. |
| An empty cell is uncounted, and is never written off. | A blank entry reads as no count. A line with no count is in no adjustment and no mix-up. | That emptying a cell on the page removes its count. |
| Large differences are recounted. | A count can't close while a line is due a recount. Sending a line back empties its cell, and a line that has come back isn't due again. | Which differences are large. |
| Pairing loses nothing. | A pair joins a shortage to an overage. A line's pairs and adjustment add up to its difference, and no more is written off than went missing. Adjustments are valued at cost, with the largest first. The net change is what all the differences are worth at cost, however they're paired. | Which pairs are chosen, the other totals, and all that's drawn or downloaded. |
| Different items never pair on their names if one costs more than twice the other. | In every pair, the SKUs are the same, or have two neighboring characters swapped, or else neither line costs more than twice the other. A shortage is written off in full if all the overages are of other, unswapped SKUs that cost under half as much. | That like names within twice the cost do pair, and that wrong shelves and swapped SKUs pair at any cost. Reading the costs from the list. |

The hiding keeps honest counters from being swayed, and isn't a lock. The quantities are in the browser's storage, where its developer tools can read them. Whether a line comes back also says whether it was close, so someone who kept changing a count and checking it could work the record out.

## What the brief left open

- **A difference is large** if it's over 10% of what was expected, or is worth over 50. Both can be set. The recount is final, and one that's left empty is uncounted.
- **Closing is final.** A movement that was forgotten can't be added afterward, so the page won't close while pasted rows or unsaved entries are waiting.
- **A movement from before the records were taken** is already in them, and isn't applied again. One at the very time of a count is before it, and one within two minutes is flagged. Once a count has run past midnight, a time needs its day.
- **A movement is known by its reference, type and line.** An exact copy of a recorded one is skipped. A second lot on the same line needs a reference of its own.
- **Retyping a count gives it a new time,** unless its time was set by hand.
- **`3+4` is refused** for an item that comes in cases, since it could mean 7, or 3 cases and 4. Quantities are whole numbers.
- **A wrong shelf** is one SKU that's short here and over there, and may explain part of a difference. **Lookalikes** have to match exactly in what's left. Either their SKUs have two neighboring characters swapped, or their names share at least half their words, and not just a size. SKUs are compared byte by byte, so a swap is only judged reliably in ASCII characters.
- **Names only make lookalikes if the dearer line's unit cost is at most twice the cheaper's,** to all four decimal places, whichever line is short. So a cost of 0 pairs only with another 0. A line that this keeps from one partner can pair with another, or else what's left of its difference is an adjustment. Wrong shelves and swapped SKUs pair whatever they cost.
- **Pairs are made in this order:** wrong shelves whose whole differences match, other wrong shelves, and then lookalikes, the most alike first. In a tie, the lines that are nearest in the stock list go first, with found lines at its end.
- **Someone should look over each pair,** since unrelated differences on similar items of similar cost can still match by chance. Any pair can be turned down.
- **Costs have four decimal places,** and are rounded further only to be shown, so a total may be a little off the sum of its rounded rows.
- **A browser keeps one count,** which its tabs share. Two devices can't share one. It's tested with 3,000 lines.

## The code

In site/src, rules/ has the rules, reading/ reads pasted text, state.stet saves the count, and views/ draws it.

It uses Stet's look, icons, data tables, tabs, dialogs, toasts, combobox and uploads. These parts were left:
- **The data table's `grid`** has a cursor, and opens a cell to edit it. Here every cell is a field, so that one tap brings up a phone's keyboard, and an entry that's refused can wait in its cell while you count on.
- **Shortcuts, menus and tooltips** had nothing to do, since the only keys are a cell's, and each screen has room for its few buttons.
