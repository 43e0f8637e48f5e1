# Blind Stock Count Sheet

This page is for counting a stockroom. It hides what the records expect, so that nobody is swayed by it, and it allows for goods that come and go while you count. Its report tells likely mix-ups from real losses. It runs in the browser, with no server.

## Doing a count

The page is written in Stet, and needs Node 22.15 or later. Run this, and open the address that it prints.

    stet run --watch

If you have no shelves at hand, **Try the practice stockroom** draws some for you to count. Or follow this example, which works at any time of day.

1. **Set up.** Paste this stock list. Set **Records taken at** to 8:00 AM on January 5, 2026, and press **Start the blind count**.

       Shelf,SKU,Item,Case size,Unit cost,Expected
       A1,OAT,Oat milk,12,2,48
       A2,SOY,Soy milk,12,2,36
       A3,TEA,Green tea,6,3,70
       A4,RICE,Rice,,5,30

2. **Count.** Type `3 cases plus 9` for the oat milk, `3c3` for the soy milk, `10 cases` for the tea and `26` for the rice, and press Enter after each. They come to 45, 39, 60 and 26, and each count gets the time at which you typed it.

3. **Add what moved.** Ten packs of tea were shipped after the records were taken. Under **Movements**, paste this row, and press **Add 1 movement**.

       S1,2026-01-05 09:30,shipment,TEA,10

4. **Recount.** Under **Finish**, press **Check for recounts**. The rice is far enough out that it comes back as an empty cell. Type `26` again, and press Enter.

5. **Close.** Under **Finish**, press **Close the count**, and then **Close and reveal**.

The report shows that the tea agrees, since the shipment left before it was counted. The oat milk is 3 short and the soy milk is 3 over, so they're paired as lookalikes: "Rebook 3 from SKU OAT to SKU SOY." Nothing explains the 4 missing rice, so real losses are −$20.00. You can print the report, or download it.

In a real count, leave **Records taken at** blank if the records are current. Choose the list as a CSV file if you're going to count too, since a file is read without being shown. Press **Add a found item** for goods on a shelf that doesn't list them. If you counted on the printed sheet, press a count's time to correct it. Several people can also [count as a team](#counting-as-a-team).

## The rules that must always hold

A *line* is one SKU on one shelf. The *records* are the expected quantities, as they were at the time that's given in the setup. A *movement* is a receipt or a shipment. A *check* is a press of **Check for recounts**. In a team, the *lead* hands *sheets* to *counters*, and a line is *out* while it's on one.

Each rule below is proved, apart from what's said to be only tested. The proofs are mostly about the functions in site/src/rules, and they cover calls that return. Three things are only tested, for every rule:

- **Reading is only tested,** whether of a stock list, a log, an entry or a team's file. The proofs take what was read as true, so a misread row gives a wrong report. [Limits](#limits) has such cases.
- **The page's use of the rules is only tested.** It has to pass them the right values, such as the time and which entries are unsaved, move to the right cell, and save the results, even with several tabs open.
- **What's shown and downloaded is only tested,** including the shelf order, the numbers in notices and previews, and the report's notes.

### Counting

**Expected quantities stay hidden until the count is closed.** An open count gives out nothing to make a report from. Changing a count, a time, a movement or a found line has the same result whatever the records expect. No screen can peek by closing or checking a copy.

It's only tested that nothing else shows them, since any code could read the saved count. The tests compare three counts with different records at each step, in the dialogs, in a search and in print.

**A count starts from its records.** A new count has an uncounted line for each record, with its item and expected quantity, and no other lines. Nothing later changes those items or quantities, or removes those lines. Refusing a list that has a shelf and SKU twice is only tested.

**A change does just what it says.** In an open count, any line that isn't out can be given a count, at any time that isn't before the records, and a new time leaves the units alone. A found item can be added wherever it has no line, and starts uncounted. It can be removed while it has no movements and isn't out. None of these touches another line, and one that's refused changes nothing.

**Closing is final.** A closed count never changes, so a forgotten movement can't be added afterward. The page only closes a count, hands in or takes back a sheet, or discards either, after a yes.

**A correction never changes a count's time.** An entry that's retyped over two minutes after its time isn't saved until someone says what it is. **Correction** keeps the count's time, or the refused entry's if there's no count, and **Counted again** takes the new time. A retyping within two minutes takes the new time too, unless the time was set by hand, and so does filling a cell that was emptied. This holds for the lead and for a counter. It's only tested that the cell asks, and that each button gives its own answer.

**Each movement is applied exactly once.** A line never holds two receipts, or two shipments, with one reference, and an open count accepts any other movement. One that came since the records changes what was expected if it's before the line's count, or at that very time, and otherwise changes what's on hand. Adding or removing one changes nothing else. A pasted row is only skipped as a repeat if it's an exact copy of a recorded one.

That's proved line by line. It's only tested that a paste's new rows are added together or not at all, and that the doubtful rows under [Movements](#movements) are refused.

**An empty cell is uncounted, and is never written off.** A blank entry is no count, and an open count lets any counted line be emptied. An uncounted line is in no mix-up. Its SKU has no adjustment on any shelf, since its differences are held back, and no other SKU is held back.

**Large differences are recounted.** A first count is due a recount just when its difference is large. So is a second, unless its difference is exactly the first's, and a third is final. Each allows for the movements at its own time. A check sends back just the counts that are due, which empties their cells. A count can close just when none is due and no sheet is out.

**A count that's put back is the one that was sent back.** A check puts back the last count that was sent back from an empty cell, just when it's no longer due a recount, as when a late movement explains it. It leaves alone a line that's out or has an unsaved entry. The count returns with its entry, units, time and name, as if it had never been sent back. A check never loses or replaces a count, and a second check, with the same unsaved entries, changes nothing. Adding or removing a movement puts nothing back. It's only tested that **Close the count** doesn't either.

### The report

**Mix-ups are wrong shelves or lookalikes.** A wrong shelf has one SKU, and may explain part of a difference. Lookalikes have two, which are short and over by exactly the same amount once wrong shelves are allowed for. A pair that was turned down stays apart. Otherwise, a SKU is never written off on one shelf and written on at another. It's only tested which items are alike, that they do pair, and which of several partners is chosen.

**Pairing loses nothing.** A pair joins a shortage to an overage. A line's pairs, and what's adjusted or held back, add up to its difference, and no more is written off than went missing. Adjustments, and what's held back, are valued at cost and listed largest first. The real losses and the surplus are the sums of what's written off and on. The net change is what all the differences are worth at cost, less what's held back. The report's other figures, and the order of rows of equal value, are only tested.

**Different items never pair on their names if one costs more than twice the other.** In every pair, the SKUs are the same, or have two neighboring characters swapped, or else neither line costs more than twice the other. So a shortage is written off or held back in full if all the overages are of other, unswapped SKUs that cost under half as much. Wrong shelves pair at any cost. It's only tested that swapped SKUs do too.

### A team's sheets

**A counter is never given an expected quantity or an earlier count.** A sheet holds just its id, number, counter and range, the count's name, the records' time, every line's shelf and SKU, each item's name and case size, and which of its own lines are recounts. A counter starts with no counts.

It's only tested that the file, apart from its id, and the counter's screens are the same whatever the records, costs, movements and counts. So is refusing to open a file that's been handed in.

**A line is out on one sheet at most.** A new sheet needs a name and at least one line. It gets just the empty lines in its range that aren't out, have no unsaved entry, and have no earlier count by that name, since a recount needs fresh eyes. It keeps them until it's brought in or taken back. Meanwhile they have no counts, and the lead can't count or remove them. Taking a sheet back frees just its lines, and changes no count. It's only tested which shelves are in a range, and which names are blank or the same.

**Handing in is final.** A sheet has no file for the lead until it's handed in. That file has just its counts and found items, and the sheet never changes again. Until then, a change touches one cell, and a listed item can be added as found wherever the sheet knows of no line for it.

**A sheet comes in once at most, and never changes a count that's already there.** A file is accepted just when its sheet is out, and it has only that sheet's lines and found items from the stock list. A refusal changes nothing. Otherwise its lines are freed, and every found item has a line afterward, counted or not. Each count comes in with its entry, units and time, and its counter's name. It's left out if it's before the records, over two minutes ahead of the lead's clock, or for a found item that has a line by now, even an empty one. The preview lists just those.

It's only tested that random ids tell counts apart, that the right reasons are given, and that a found item gets its cost and case size.

**A name stays with the count that its counter made.** A correction or a new time keeps the name, and so does being sent back. Any other retyping drops it, even one within two minutes.

### Checked as the page runs

These rules aren't proved, but the page checks them each time.

- A saved count is only loaded if its numbers are in range, no line repeats a movement, and its sheets keep the rules on what's out.
- A change that was meant for a count is ignored if that count has been discarded.
- A count isn't closed while any tab has pasted rows or unsaved entries waiting, and a sheet isn't handed in with unsaved entries.
- A counter's file isn't accepted if another tab has changed what its preview said.

## The other rules

### The stock list

- A list needs the columns Shelf, SKU, Unit cost and Expected, and may have Item and Case size. The setup names the heading that it took for each, and those that it ignored.
- The setup asks which column is the unit cost if several headings contain "cost" or "price", and none is just `Unit cost`, apart from its letter case, spaces, hyphens and underscores. The count can't start until you choose one, and your answer stands until the headings change.
- Costs have four decimal places, and are rounded further only to be shown. So a total may be a little off the sum of its rounded rows.
- A browser keeps one count, or one counter's sheet. Its tabs share that, along with any pasted rows and unsaved entries, and all of it outlasts a reload.

### Entries

- An entry comes to a whole number, and may be written like `40`, `3 cases plus 4`, `3c4` or `5x8 - 1`. For an item that comes in cases, `3+4` and `3 plus 4 loose` are refused, since they could mean 7, or 3 cases and 4.
- A count has the time of its last keystroke.
- A retyping that comes over two minutes late is asked about even if its text is the same, the entry that it replaces was refused, or its time was set by hand. Emptying a cell, or first filling one, asks nothing. If the retyping is refused, the question waits until it's mended, and still offers the earlier time.
- Each answer shows the time that it would give. Tap one, or Tab to it and press Enter. Escape takes the retyping back.
- Tab after an entry goes to the next cell, even if the entry is refused, unless the cell is asking about a retyping. From a cell that hasn't been typed in, it goes to the row's button if there is one, which is a count's time or an uncounted found item's **Remove**. So skip such a line with Enter.

### Movements

- A log's columns are Reference, Time, Type, SKU, Quantity and Shelf, or are in any order under a header. Its quantities are whole numbers. Rows that can't be used stay in the box, and say why.
- A row's time may be up to two minutes ahead of the page's clock. Once a count has run past midnight, a time needs its day.
- A movement from before the records is already in them, so the preview warns that it won't be applied. One within two minutes of its line's count is flagged.
- A movement is known by its reference, type and line, so a second lot on the same line needs a reference of its own.
- A row that matches a recorded movement in all but its shelf is refused, unless its paste also has that recorded row. Likewise, Undo won't bring back a movement that has since been added for another shelf.
- A negative shipment is refused if its paste also has a positive one, even if either row is already recorded or has another fault. It's likely to be a return, which is entered as a receipt. It stays refused once the other rows are added, until the box is emptied. A log whose shipments are all negative ships them.
- A quantity that may be in cases has to say so. For an item that comes in cases, one such as `4` or `2x3` is refused if a column headed Cases has anything but a blank or 0. It's also refused if one headed UOM, Unit or Unit of measure has anything but a blank, `each`, `ea`, `unit`, `units`, `piece`, `pieces`, `pc` or `pcs`. A quantity that says cases or units is the whole amount, whatever those columns have.
- Other columns are ignored, unless one plainly contradicts what had to be assumed. A row with no date is refused if such a column has another recent day, in a form that the Date column could have. The same goes for a known word for its type, another shelf that has a line for its SKU, and a known word for cases, such as `CS`, beside a quantity with no letters.

### Numbers and dates in a paste

- A number such as `1,250` follows the others in its paste, so it's 1.25 if they're written like `2,50`. If they don't settle it, the browser's first language does.
- That language also says whether `01/03/2027` has its day or its month first, though `01.03.2027` always has its day first. The page's own words and numbers stay in English.
- A row keeps its paste's decimal mark while it's in the box, through mending and a reload, even if the rows that showed the mark are added, mended or deleted. If a paste showed no mark, it follows rows that are pasted below it, until some of it has been added.
- A row keeps that mark if one cell is changed at a time, or if it keeps its reference, quantity and separator. Any other row is read afresh, as are several whose quantities change at once. Emptying the box forgets them all.

### Recounts

- A difference is large if it's over 10% of what was expected, or is worth over 50. You can set both. Where none were expected, any difference is large, so found items are recounted.
- A recount or a third count that's left empty is uncounted.
- **Close the count** sends large differences back, but an empty cell stays uncounted even if a check would put its count back. So after a late log, check before you close.
- The report gives a line's earlier counts, and says that the last agreed with one if their differences are equal.

### Mix-ups and what's held back

- Two items are alike if their SKUs have two neighboring characters swapped, or if their names share at least half their words, including one that doesn't look like a size. A word looks like a size if it has a digit, is very short, or is on a nearly all English list that has "litre" and "pack". A SKU with no spaces doesn't count as a name.
- Costs are compared to all four decimal places, whichever line is short, so a free item only pairs by name with another free one. A line that its cost keeps from one partner can still pair with another.
- Wrong shelves whose whole differences match are paired first, then other wrong shelves, and then lookalikes, the most alike first. In a tie, the lines that are nearest in the stock list go first, with found lines at its end.
- Someone should look over each pair, since unrelated differences can match by chance. Any pair can be turned down.
- Pairs are made before anything is held back. So a SKU with an uncounted line, even an empty recount or found item, can be in a mix-up on its other shelves, whose card may say to rebook some of it.
- What's held back, short or over, is listed apart, with its total and the uncounted shelves. In the download it follows the adjustments, with empty adjustment cells and a note. In both lists, ties are in the stock list's order.
- A closed count's report follows today's rules, whichever release closed it. It isn't reopened for a third count.

## Counting as a team

A team counts on their own devices by passing files, which you send however you like. Check the clocks before you start, since each count has the time on its counter's device, and that decides which movements came before it.

1. **Hand out.** Under **Team**, the lead gives a counter's name and a first and last shelf, and downloads a sheet. While it's out, the lead can download it again or take it back.
2. **Count.** The counter presses **Open a sheet** on the first screen, and counts as above. **Hand in** says how many cells are empty, locks the sheet, and downloads a file for the lead.
3. **Bring in.** The lead chooses that file under **Team**, looks over the preview, and accepts it.

These rules go with [those that are proved](#a-teams-sheets).

- The first and last shelves have to be on the count. A sheet includes any recounts in its range, and the page says if it left some out for fresh eyes.
- Names ignore case and outer spaces. A count that the lead emptied is no longer anyone's.
- A count can be put back once its line's sheet is taken back, or comes in with that cell empty.
- A sheet that's downloaded again knows of the lines that have been found since.
- A sheet isn't downloaded while the lead's browser can't save, since its counts might never be accepted. Discarding a count warns of any sheets that are out.
- To open a sheet, a counter has to discard any count or sheet that's already in that browser. The page asks before it replaces a saved count that couldn't be read, but doesn't keep a setup form that hasn't been started.
- A counter can download the file again until the sheet is discarded.
- The lead is told if a file is unreadable, hasn't been handed in or is from another count, or if its sheet was taken back or is already in. Any other is applied all at once, and counts are never added together.
- The lead's clock is read as the file is chosen. The preview's numbers of counted and empty lines include the found items, and the counts that aren't used.
- The report names who made each count. In the download, the last column, "Counted by", is for the count that's used, and the notes name the earlier ones.

## Limits

The page has only been tried in Chromium, and Stet's pages are experimental. It's tested with 3,000 lines.

The hiding keeps honest counters from being swayed, and isn't a lock. The browser's developer tools can read the quantities from its storage. Whether a line comes back, or its count is put back, says whether it was close, so someone who kept changing a count or its movements, and checking it, could work the record out. A counter's file isn't signed, so one that's been edited by hand is believed, and names are as the lead typed them.

Each of the following can give a wrong report without breaking a proof.

### In the stock list

- Expected quantities are always read as units, even with `CS` under the list's UOM. `Case qty` is taken for the case size, which counters see, even if it's the cases on hand.
- The setup only asks about the cost, so look over the headings that it names. With both Location and Bin, Location is the shelf, and a lone `Price` or `Cost` is the unit cost.
- An unquoted `1,200` is read as 1 if its row leaves off the last column.

### In counting

- An entry is worked out as it's written, so check its total. `2 cases x 3` is 6, `10-2` is 8, and the boxes in `3 cases 6 boxes` are cases.
- Coming back from another tab selects a half-typed entry, so the next key replaces it.
- A count can slip past a movement unasked, if it's retyped within two minutes, or emptied and filled again. Saving its time, even unchanged, drops the seconds.
- A counter's wrong clock is only noticed if it gets a count left out, so a slow one usually isn't.
- **Remove** drops a found item at once, along with any count that was sent back, with no question and no Undo.

### In the log

- A doubtful time is only warned of if it's from before the records. `2:05` is in the morning, and `01/03` is January in an American browser. A movement in the records' own minute is applied, though it may be in them. An hour that the clocks repeat is taken as the first.
- A day such as `28-Feb-27`, or a shelf, can go unnoticed under an unknown heading. The row is then taken as today's, or put on the item's listed shelf, so head those columns Date and Shelf. `Cancelled` under Status is ignored too, and so is a `Qty shipped` beside `Qty`.
- A second lot that's identical to a recorded one is skipped. A row is applied a second time if it's pasted again with another type, with another shelf and time, or with `000123` shortened to `123`, so remove the wrong one.

### In the report

- Punctuation and short names can defeat the rule on like names, either way. `Hoodie (Size: Large)` pairs with `Apron (Size: Large)`, and `Gin • 1L` with `Paint • 1L`, but `HP 302 Black` doesn't pair with `HP 302 Colour`. SKUs are compared byte by byte, so a swap is only judged reliably in ASCII characters.
- A chance pair can hide a large loss. Two missing $900 phones, SKU 1012, pair with two spare pens, SKU 1021, for real losses of $0.00, and numbered catalogs are full of such swaps. "Red wine" also pairs with "Red paint".
- A pair's card doesn't say if its SKU has an uncounted shelf.
- Stock on hand that's below zero isn't flagged.
- The download writes codes such as `00123` as `'00123`, to keep a spreadsheet from changing them, so a stock system may not match them.

## The code

    stet prove      # proves the claims
    stet test       # runs the tests, some of them in Chromium
    stet release    # writes the site to site/dist

The code is in site/src.

- rules/ has the rules and their claims. For a team, stocktake_sheets.stet is the lead's side, and tally.stet is a counter's.
- reading/ reads pasted text. A log is split by log_table.stet, given its decimal marks by box_memory.stet, read by movement_row.stet and judged by movement_log.stet.
- state/ saves things in the browser. Its work.stet keeps the count, and its other files have the drafts, the paste box and the steps that change the count.
- views/ draws the page. app.stet chooses the screen, and has the claims about the page as a whole.
- language.stet asks the browser how it writes numbers and dates, and sheet_file.stet has a team's files.
- The page tests share steps.tests, and the files whose names end in _steps.tests.

The page uses Stet's look, icons, data tables, tabs, dialogs, toasts, combobox and uploads. It does without these parts:

- The data table's `grid` opens a cell to edit it. Here every cell is a field, so that one tap brings up a phone's keyboard, and a refused entry can wait in its cell while you count on.
- A dialog isn't used to ask about a retyping, since the question has to wait in its cell, through a reload or while you count on.
- A data table isn't used for the sheets that are out, which are a short list with two buttons each.
- Shortcuts, menus and tooltips aren't needed, since the only keys are a cell's, and each screen has room for its few buttons.
