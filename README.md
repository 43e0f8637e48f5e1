# Blind Stock Count Sheet

A stocktaking sheet that hides what the records expect, allows for goods that move while you count, and tells likely mix-ups from real losses. It runs in the browser, with no server. To see it work, press **Try the practice stockroom**, which draws shelves for you to count.

1. **Set up.** Paste a stock list, or choose a CSV file, which is read without being shown. It needs the columns Shelf, SKU, Unit cost and Expected, and may have Item and Case size. The setup names the heading that it took for each, and those that it ignored.
2. **Count** in shelf order. Type `40`, `3 cases plus 4`, `3c4` or `5x8 - 1`, and press Enter or Tab. Each count gets a time, which you can correct if you counted on the printed sheet. If you retype an entry later, its cell asks whether that's a correction or was counted again. Tap an answer, or Tab to it and press Enter. **Add a found item** is for goods on a shelf that doesn't list them.
3. **Paste movements,** as Reference, Time, Type, SKU, Quantity and Shelf, or in any order under a header. Rows that can't be used stay in the box, and say why.
4. **Finish.** Large differences come back as empty recount cells. **Check for recounts** also puts back the counts that movements have since explained. Then close the count, for a report of the likely mix-ups, the remaining adjustments and what's held back, which you can print or download.

A team can count on their own devices, by passing files, which you send however you like.

1. **Hand out.** Under **Team**, the lead gives a counter's name and a first and last shelf, and downloads a sheet of that range's empty cells. While it's out, the lead can't type in those cells or close the count, but can download it again or take it back.
2. **Count.** The counter presses **Open a sheet** on the first screen, and counts as above. **Hand in** locks the sheet, and downloads a file for the lead.
3. **Bring in.** The lead chooses that file under **Team**, looks over the preview, and accepts it. The report names who made each count.

**Each device's clock is trusted.** A count has the time on its counter's device, which decides the movements that came before it, so check the clocks before you start. One that's wrong is only noticed if it's before the records, or over two minutes ahead of the lead's as the file is chosen.

It's written in Stet, whose pages are experimental, and it has only been tried in Chromium.

    stet run --watch    # serves the page, with Node 22.15 or later
    stet prove          # proves the claims
    stet test           # runs the tests, some of them in Chromium
    stet release        # writes the site to site/dist

## The rules that it keeps

The proofs are about the functions in site/src/rules, unless a row says otherwise, and cover calls that return. These are only tested, for every rule:

- **Reading** the stock list, the movement log, an entry such as `3c4`, and a team's files. The proofs take what was read as true, so a row that's misread gives a wrong report. Limits, below, has such cases.
- **The page:** that it passes the rules the right values, such as the time and which entries are unsaved, that Tab and Enter reach the right cell, and that it saves their results, even with several tabs open.
- **What's shown and downloaded,** including the shelf order, the numbers in notices and previews, and the report's notes.

A *line* is one SKU on one shelf. It's *out* while it's on a sheet that a counter has. The *records* are the expected quantities, as they were at the time that's given in the setup.

| Rule | Proved | Also only tested |
|-|-|-|
| Expected quantities stay hidden until the count is closed. | An open count gives out nothing to make a report from. Changing a count, a time, a movement or a found line has the same result whatever the records expect. The page only closes a count after a yes, and no screen can peek by closing or checking a copy. | That nothing else shows them, though any code could read them from the saved count. Three counts with different records look the same at each step, in the dialogs, in a search and in print. |
| A count starts from its records. | A new count has an uncounted line for each record, with its item and expected quantity, and no other lines. Nothing later changes those items or quantities, or removes those lines. | Refusing a shelf and SKU that come twice in the list. |
| A change does just what it says. | In an open count, any line that isn't out can be given a count, at any time that isn't before the records. A new time leaves the units alone. A found item can be added wherever it has no line, and starts uncounted. It can be removed while it has no movements and isn't out. None of these touches another line, and one that's refused changes nothing. A closed count never changes. | |
| A correction never changes a count's time. | This is proved of the answer **Correction**, on the lead's page and on a counter's sheet. An entry that's retyped over two minutes after its time isn't saved without an answer. **Correction** keeps the count's time, or the refused entry's if there's no count. **Counted again** takes the new time. So does a retyping within two minutes, unless the time was set by hand, and so does filling a cell that was emptied. | That the cell asks, and that each button gives its own answer. |
| Each movement is applied exactly once. | This is proved line by line. A line never holds two receipts, or two shipments, with one reference, and an open count accepts any other movement. Each one since the records changes what was expected if it came before the line's count, and otherwise what's on hand. Adding or removing one changes nothing else. In reading/, a row is only skipped as a repeat if it's an exact copy. | That a paste's new rows are added together or not at all. Refusing a likely return, or a row that differs from a recorded one only in its shelf. A row that's pasted again with another type, or with another shelf and time, is a new movement, so remove the wrong one. |
| An empty cell is uncounted, and is never written off. | A blank entry is no count, and an open count lets any counted line be emptied. An uncounted line is in no mix-up, and its SKU has no adjustment on any shelf. No other SKU is held back. That SKU's counted shelves can still be in a mix-up, whose card may say to rebook some of it. | |
| Large differences are recounted. | A first count is due a recount just when its difference is large. So is a second, unless it has the same difference as the first. A third is final. Each allows for the movements at its own time. A check empties just the cells that are due. A count can close just when none is due and no sheet is out. | |
| A count that's put back is the one that was sent back, and a second check changes nothing. | A check puts back the last count that was sent back from an empty cell, just when it's no longer due a recount. It leaves alone a line that's out or has an unsaved entry. The count returns with the same entry, units, time and name, and is no longer an earlier count. A check never loses a count, or replaces one with another. Adding or removing a movement puts nothing back. A second check, with the same unsaved entries, changes nothing. | That **Close the count** puts nothing back. |
| Mix-ups are wrong shelves or lookalikes. | A wrong shelf has one SKU, and lookalikes have two. Lookalikes are short and over by exactly the same amount, once wrong shelves are allowed for. A pair that was turned down stays apart. Otherwise, a SKU is never written off on one shelf and written on at another. | That lookalikes need like names or swapped SKUs, and that they do pair. Which names are alike, and which of several partners is chosen. |
| Pairing loses nothing. | A pair joins a shortage to an overage. A line's pairs, and what's adjusted or held back, add up to its difference, and no more is written off than went missing. Adjustments, and what's held back, are valued at cost, with the largest first. The losses and the surplus are the sums of what's written off and on. The net change is what all the differences are worth at cost, less what's held back. | The order of rows of equal value. The report's other figures. |
| Different items never pair on their names if one costs more than twice the other. | In every pair, the SKUs are the same, or have two neighboring characters swapped, or else neither line costs more than twice the other. So a shortage is written off or held back in full if all the overages are of other, unswapped SKUs that cost under half as much. Wrong shelves pair at any cost. | That swapped SKUs pair at any cost. |
| Nothing that's handed out, or shown on a counter's device, gives an expected quantity or an earlier count. | A sheet holds just these: its id, number, counter and range; the count's name and the records' time; the shelf and SKU of every line; the name and case size of each item; and which of its own lines are recounts. A counter starts with no counts. | That the file, apart from its id, and the counter's screens are the same whatever the records, costs, movements and counts. That a counter can't open a file that's been handed in. |
| A line is out on one sheet at most, and no count closes while a sheet is out. | Both are proved. A sheet keeps the same lines until it's brought in or taken back. A line that's out has no count, and the lead can't give it one or remove it. A new sheet needs a name and a line. It gets just the empty lines in its range that aren't out, have no unsaved entry, and have no earlier count by that name. Taking it back frees just its lines, and changes no count. The page only does that after a yes. | Which shelves are in a range, and which names are blank or the same. |
| Handing in is final. | A sheet has no file for the lead until it's handed in, which the page only does after a yes. The file has just its counts and found items, and the sheet never changes again. Until then, a change touches one cell, and a listed item can be added as found wherever the sheet knows of no line for it. | |
| A sheet comes in once at most. It never changes a count that's already there, and each count that it brings keeps its units and time. | A file is accepted just when its sheet is out, and it has only that sheet's lines, and found items from the stock list. Its lines are then free, and it can't come in again. A refusal changes nothing, and a line that has a count is left alone. Each count comes in with its entry, units and time, and its counter's name. It's left out if it's before the records, over two minutes ahead, or for a found item that has a line, and the preview lists just those. Every found item has a line afterward. | That random ids tell counts apart. The reasons that are given. The cost and case size of a found item. |
| A name stays with the count that its counter made. | **Correction** or a new time keeps the name, and any other retyping drops it. A count that's sent back keeps it. | |

These aren't proved, but are checked as the page runs:

- A saved count is only loaded if its numbers are in range, no line repeats a movement, and its sheets keep the rules above on what's out.
- A change that was meant for a count is ignored if that count has been discarded.
- A count isn't closed while any tab has pasted rows or unsaved entries waiting, and a sheet isn't handed in with unsaved entries.
- A counter's file isn't accepted if another tab has changed what its preview said.

The hiding keeps honest counters from being swayed, and isn't a lock. The quantities are in the browser's storage, where its developer tools can read them. Whether a line comes back, or its count is put back, also says whether it was close, so someone who kept changing a count or its movements, and checking it, could work the record out. Likewise, a counter's file isn't signed, so one that's been edited by hand is believed, and names are as the lead typed them.

## What the brief left open

- **The setup asks which column is the unit cost** if several headings contain "cost" or "price", and none is just `Unit cost`, apart from its letter case, spaces, hyphens and underscores. None is chosen at first, and the count can't start until one is. The answer stands until the headings change.
- **A difference is large** if it's over 10% of what was expected, or is worth over 50. Both can be set. Where none were expected, as for a found item, any difference is large, so found items are recounted.
- **A recount comes back once more** if its difference is still large, and isn't exactly the first count's. The third count is final. A recount or a third count that's left empty is uncounted. The report gives the earlier counts, and says that the last agreed with one if their differences are equal.
- **Check for recounts puts a count back** if its recount cell is empty, it was the last to be sent back from there, and it wouldn't be sent back now, with today's movements at its own time. It keeps its entry, units, time and name, and is as if it had never been sent back. A recount that's been typed in stays, even one that's still unsaved in another tab. A second check straight after the first changes nothing.
- **Nothing else puts a count back.** Adding or removing a movement doesn't. **Close the count** only sends large differences back, so a cell that's empty as it's pressed stays uncounted. After a late log, check before you close.
- **While any line of a SKU is uncounted, its differences are held back,** short or over, once the pairs have been made. That line may be an empty recount or found item. They're listed apart, largest value first, with their total and the uncounted shelves, and are outside the adjustments, real losses, surplus and net change. In the download they follow the adjustments, with empty adjustment cells and a note. In both lists, ties are in the stock list's order.
- **Closing is final.** A movement that was forgotten can't be added afterward, so the page won't close while pasted rows or unsaved entries are waiting. Both outlast a reload, and every tab sees them.
- **A closed count's report follows today's rules,** whichever release closed it. It isn't reopened for a third count.
- **A movement from before the records were taken** is already in them, and isn't applied again, as the preview warns. One at the very time of a count is before it, and one within two minutes is flagged. Once a count has run past midnight, a time needs its day.
- **A movement is known by its reference, type and line.** An exact copy of a recorded one is skipped. A second lot on the same line needs a reference of its own.
- **A row that matches a recorded movement in all but its shelf is refused,** unless its paste also has that recorded row. Likewise, Undo won't bring back a movement that has since been added for another shelf.
- **A negative shipment is refused if its paste also has a positive one,** since it's likely to be a return, which is entered as a receipt. That holds even if either row is already recorded, or has another fault. It stays refused once the other rows are added, until the box is emptied. A log whose shipments are all negative ships them.
- **A quantity that may be in cases has to say so.** For an item that comes in cases, one that doesn't itself say cases or units, such as `4` or `2x3`, is refused if a column headed UOM, Unit or Unit of measure has anything but a blank, `each`, `ea`, `unit`, `units`, `piece`, `pieces`, `pc` or `pcs`. So it is if one headed Cases has anything but a blank or 0. A quantity that does say is the whole amount, whatever those columns have.
- **A log's other columns are ignored, unless one plainly contradicts what had to be assumed.** A row with no date is refused if such a column has another recent day, in a form that the Date column could have. Likewise for a known word for its type, another shelf that has a line for its SKU, and a known word for cases, such as `CS`. Anything else there goes unnoticed (see Limits).
- **Tab after an entry goes to the next cell,** even if the entry is refused, unless the cell is asking about a retyping. From a cell that hasn't been typed in, it goes to the row's button if there is one: a count's time, or an uncounted found item's **Remove**. So skip such a line with Enter.
- **A count has the time of its last keystroke.** So retyping it within two minutes gives it a new time, unless its time was set by hand.
- **A saved or refused entry that's retyped over two minutes after its time is asked about,** even if its text is the same, or its time was set by hand. It's unsaved until it's answered, or taken back with Escape. Emptying a cell, or first filling one, asks nothing. If the retyping is refused, the question waits until it's mended, and still offers the earlier time. Each answer shows the time that it would give.
- **A number such as `1,250` follows the others in its paste.** It's 1.25 if they're written like `2,50`. If they don't settle it, the browser's first language does, whether or not that's English. That language also says whether `01/03/2027` has its day or its month first, though `01.03.2027` always has its day first. The page's own words and numbers stay in English.
- **A row keeps its paste's decimal mark while it's in the box,** through mending and a reload, even if the rows that showed the mark are added, mended or deleted. It's the same row if one cell is changed at a time, or if it keeps its reference, quantity and separator. Any other row is read afresh, as are several whose quantities change at once, and emptying the box forgets them all. If a paste showed no mark, it follows rows that are pasted below it, until some of it has been added.
- **`3+4` and `3 plus 4 loose` are refused** for an item that comes in cases, since they could mean 7, or 3 cases and 4. Quantities are whole numbers.
- **A wrong shelf** is one SKU that's short here and over there, and may explain part of a difference. **Lookalikes** have to match exactly in what's left. Either their SKUs have two neighboring characters swapped, or their names share at least half their words, including one that doesn't look like a size. That's judged roughly (see Limits): a word looks like a size if it has a digit, is very short, or is on a list that has "litre" and "pack" and is nearly all English. A SKU with no spaces doesn't count as a name. SKUs are compared byte by byte, so a swap is only judged reliably in ASCII characters.
- **Names only make lookalikes if the dearer line's unit cost is at most twice the cheaper's,** to all four decimal places, whichever line is short. So a cost of 0 pairs only with another 0. A line that this keeps from one partner can pair with another, or else what's left of its difference is an adjustment. Wrong shelves and swapped SKUs pair whatever they cost.
- **Pairs are made in this order:** wrong shelves whose whole differences match, other wrong shelves, and then lookalikes, the most alike first. In a tie, the lines that are nearest in the stock list go first, with found lines at its end.
- **Someone should look over each pair,** since unrelated differences on similar items of similar cost can still match by chance. Any pair can be turned down.
- **Costs have four decimal places,** and are rounded further only to be shown, so a total may be a little off the sum of its rounded rows.
- **A browser keeps one count, or one counter's sheet,** which its tabs share. It's tested with 3,000 lines.

## Counting as a team

- **A sheet has its range's empty cells,** recounts included, but not those that are out or have an unsaved entry. The first and last shelves have to be on the count. A blank name, or a sheet with no lines, is refused.
- **A recount needs fresh eyes.** A line is left out, and the page says so, if a count of it by that name was sent back. Names ignore case and outer spaces. A count that the lead emptied or retyped is no longer anyone's.
- **A count isn't put back while its line is out on a sheet,** since a line that's out has no count. A check can put it back once the sheet is taken back, or comes in with that cell empty.
- **A sheet's file names every item and line of the count,** so that a found item can be any on the stock list, wherever the count had no line for it. One that's downloaded again knows of the lines that have been found since.
- **A sheet is opened from the first screen,** so a count or a sheet that's already in that browser has to be discarded first, which asks. It also asks before it replaces a saved count that couldn't be read. A setup form that hasn't been started isn't kept. A file that's been handed in doesn't open there, since it has counts.
- **A sheet isn't downloaded while the lead's browser can't save,** since its counts might never be accepted. Discarding a count warns of any sheets that are out.
- **Handing in is final.** It waits for unsaved entries, says how many cells are empty, and asks. The file can be downloaded again until the sheet is discarded.
- **A file is refused** if it's unreadable, hasn't been handed in, is from another count, or its sheet was taken back or is already in. Otherwise it's applied all at once. Its empty cells are free again, and its found items get their lines, counted or not.
- **A count isn't used** if it's timed before the records, or over two minutes ahead of the lead's clock, or is for a found item that has a line by now, even an empty one. Counts are never added together.
- **What's accepted is what was previewed.** The lead's clock is read as the file is chosen. The numbers counted and empty include the found items, and the counts that aren't used.
- **A correction, or a change of time, keeps the counter's name.** Any other retyping drops it, even one within two minutes, which asks nothing. The download's last column, "Counted by", is for the count that's used, and its notes name the earlier ones.

## Limits

The owner has let these stand. Each can give a wrong report, and breaks no claim. REVIEWS.md has their inputs, among those of faults that have since been fixed.

- **A doubtful time is only warned of if it's from before the records.** `2:05` is in the morning, and `01/03` is January in an American browser. A movement in the records' own minute is applied, though it may be in them. An hour that the clocks repeat is taken as the first. A counter's slow clock isn't noticed.
- **A day such as `28-Feb-27`, or a shelf, can go unnoticed under a log's unknown heading.** The row is then taken as today's, or put on the item's listed shelf. Head those columns Date and Shelf. `Cancelled` under Status is ignored too, and so is a `Qty shipped` beside `Qty`.
- **A repeat is only known by its reference, type and line.** A second lot that's identical to a recorded one is skipped, unless it has a reference of its own. A row that's pasted again with its type corrected, or with `000123` shortened to `123`, is applied as well as the first.
- **Expected quantities are always read as units,** even with `CS` under the list's UOM. `Case qty` is taken for the case size, which counters see, even if it's the cases on hand.
- **The setup only asks about the cost,** so look over the headings that it names. With both Location and Bin, Location is the shelf, and a lone `Price` or `Cost` is the unit cost. An unquoted `1,200` is read as 1 if its row leaves off the last column.
- **Punctuation and short names can defeat the rule on like names, either way.** `Hoodie (Size: Large)` pairs with `Apron (Size: Large)`, and `Gin • 1L` with `Paint • 1L`, but `HP 302 Black` doesn't pair with `HP 302 Colour`.
- **A chance pair can hide a large loss.** Two missing $900 phones, SKU 1012, pair with two spare pens, SKU 1021, for real losses of $0.00. Numbered catalogs are full of such swaps. "Red wine" also pairs with "Red paint". A pair's card doesn't say if its SKU has an uncounted shelf.
- **An entry is worked out as it's written,** so check its total. `2 cases x 3` is 6, `10-2` is 8, and the boxes in `3 cases 6 boxes` are cases. Coming back from another tab selects a half-typed entry, so the next key replaces it.
- **A count can slip past a movement unasked,** if it's retyped within two minutes, or emptied and filled again. Saving its time, even unchanged, drops the seconds.
- **Remove drops a found item at once,** along with any count that was sent back, with no question and no Undo.
- **Stock on hand that's below zero isn't flagged.**
- **The download writes codes such as `00123` as `'00123`,** to keep a spreadsheet from changing them, so a stock system may not match them.

## The code

In site/src, rules/ has the rules, reading/ reads pasted text, language.stet asks the browser how it writes numbers and dates, state.stet saves the count, and views/ draws it. For a team, rules/stocktake_sheets.stet is the lead's side, rules/tally.stet is a counter's, and sheet_file.stet has the files between them.

It uses Stet's look, icons, data tables, tabs, dialogs, toasts, combobox and uploads. These parts were left:
- **The data table's `grid`** has a cursor, and opens a cell to edit it. Here every cell is a field, so that one tap brings up a phone's keyboard, and an entry that's refused can wait in its cell while you count on.
- **A dialog** isn't used to ask about a retyping, since the question has to wait in its cell, through a reload or while you count on.
- **A data table** isn't used for the sheets that are out, which are a short list with two buttons each.
- **Shortcuts, menus and tooltips** had nothing to do, since the only keys are a cell's, and each screen has room for its few buttons.
