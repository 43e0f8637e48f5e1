# Reviews

## 2027-01-08, at 2d32b19

Three bugs, all in reading the movement log. Each was seen in the built page, in Chromium, in American English. Unless they say otherwise, the cases use the usual settings and these records, taken at 9:00 on January 15, 2027.

    Shelf,SKU,Item,Case size,Unit cost,Expected
    A1,OAT,Oat milk,12,2,48
    A2,TEA,Green tea,6,3,70
    A10,RICE,Rice,,5,30
    B1,TEA,Green tea,6,3,24

### Bugs, worst first

**1. A row that's mended after the rest of its paste was added can be read a thousand times too large.** Count TEA as 66 at A2 and 24 at B1, at 9:10. At 9:20, paste this log, which has decimal commas.

    Ref;Time;Type;SKU;Qty;Shelf
    P1;9:15;in;OAT;1.200,000;
    S1;9:05;out;TEA;4,000;

S1 is refused, since it needs a shelf. Press **Add 1 movement**, type `A2` at the end of the row that's left in the box, and add that. Check, recount A2 as 66, and close.

- **Right:** S1 ships 4, and TEA agrees. README.md says that such a number "follows the others in its paste", and S1 does ship 4 if it has its shelf before P1 is added.
- **Seen:** S1 is previewed as "New", with −4,000 and no warning. The report writes on 3,996 TEA, for +$11,988.00.

**2. Cases are taken for units when another column says that they're cases.** Count OAT as 96 at 9:10, and add this. Check, recount it as 96, and close.

    Ref,Time,Type,SKU,Qty,UOM
    P1,9:05,in,OAT,4,Case of 12

- **Right:** the row is refused, as it is with `CS`. README.md says that a row is refused if another column has a word for cases. Four cases were received, so OAT agrees.
- **Seen:** it's added as 4 units, with no warning, and the report writes on 44, for +$88.00. `Case(s)`, `Case (12)`, `Cs.`, `12/CS` and `CTNS` are also previewed as 4 units. Under `Ref,Time,Type,SKU,Cases,Units`, the row `P1,9:30,in,OAT,2,3` is previewed as 3 units, and not as 27 or refused.

**3. Yesterday's movement is applied as today's, though another column has its day.** Count OAT as 48 at 9:10, add this, and close.

    Ref,Posting date,Time,Type,SKU,Qty
    P1,14-Jan-27,9:05,in,OAT,4

- **Right:** the row is refused, as it is with `2027-01-14` or `1/14/2027`. README.md says that a row with no date is refused if such a column has another recent day. The receipt is already in the records, so OAT agrees.
- **Seen:** it's added as today's, with no warning, and 4 are written off, as real losses of −$8.00. `14 Jan 2027`, `"Jan 14, 2027"`, `14/01/2027`, `Thu 1/14/2027` and `20270114` are also previewed as today's. A shelf slips by too: OAT with `B1` under `From bin` is previewed at A1, though the count has a shelf B1.

### For the owner to decide

These follow README.md, or it doesn't cover them, but each could hurt a user. I tried them all.

1. **Should a lookalike pair wait while its SKU has an uncounted shelf?** With oat milk 4 short, soy milk 4 over, and a second oat milk shelf uncounted, the card says "Rebook 4 from SKU OAT to SKU SOY". The oat milk may be on that shelf, and the card doesn't say that it wasn't counted.
2. **Should a movement that's pasted again with its type corrected be questioned?** `S1,9:05,in,OAT,4` and then `S1,9:05,out,OAT,4` are both added, and cancel out, so a true count of 44 writes off 4. A row whose shelf and time were both corrected is also taken as new.
3. **Should mending a typo always keep the count's time?** `84` at 9:10, retyped as `48` at 9:11:30, moves past a receipt of 4 at 9:11, which is written off with a note. Emptying the cell at 10:00 and typing `48` moves it past a 9:30 receipt, with no question and no note.
4. **Should a log's other columns be able to stop a row?** A shipment with `Cancelled` under Status is taken as new. With 12 under `Qty` and 8 under `Qty shipped`, it ships 12.
5. **Should Close say that a check would put counts back?** After a late log that explains OAT's count, it only says how many lines will stay uncounted.
6. **Should `3 cases 6 boxes` be refused?** For tea that's sold by the box, in cases of 6, it comes to 54 and not 24. The cell does show its total.
7. **Should the download's codes be fit to import?** SKU `00123` is written as `'00123`, and shelf `1-2` as `'1-2`. That stops a spreadsheet from changing them, but a stock system wouldn't match them.
8. **Is a slow clock on a counter's device worth guarding against?** A true count of 44 that's stamped 9:10, but made after a 9:30 shipment of 4, comes in with no warning and writes off 4.
9. **Does it matter that made-up movements can reveal a record?** With OAT counted as 0, checks put the count back only once shipments had been added that came to 48.

The limits that the owner has let stand still give wrong answers. Two missing $900 phones pair with two pens, for real losses of $0.00. An identical second lot is skipped, and written off. A receipt at 9:00:10 is written off if the count was started at 9:00:50, from current records. `2:05` is in the morning, and an unquoted `1,200` can be read as 1.

### What else I tried, and found right

- 24 random sessions of 40 steps, against a separate model: counts, corrections, emptied cells, movements added and removed, ties in time, checks and reloads. They sent back 121 lines and put back 10 counts. The notices, and each line's count, time, difference and stock on hand, all matched.
- A lead in New York and a counter in Tokyo, with odd names and SKUs, a negative record, a file cut short, and a file brought in twice. The counter's counts were sent back, and put back after a reload.
- Double clicks on Add, Remove, Accept, Close and Not a mix-up. A count changed in a second tab while the first was asking whether to close. Full storage, which the page warns of.
- Other ways to write entries and times, stray quotation marks, and two logs in one paste.
- 10,000 lines with 10,000 movements, whose preview took 4 s. A report on 3,000 lines that all differ took 4 s, and their blank sheet printed to 278 pages in 27 s.

I didn't try another browser, a real phone, or a browser that's killed while saving.

## 2027-01-08, a second look, at 54393c2

Four more bugs. The code is the same as above, so that review's bugs still stand. This one looked at other languages, the stock list, the keys, lookalikes' names and crashes. Each bug was seen in the built page, in Chromium, with the usual settings, and records taken at 9:00 on January 15, 2027.

### Bugs, worst first

**1. A German browser reads numbers as an American one does, so they can be out by a thousand times.** Set the browser's languages to `de-DE, de, en-US, en`, and start from this list.

    Shelf;SKU;Item;Unit cost;Expected
    A1;BOLT;Bolt;2,50;3.000

Count 1000 at 9:10, and add this log. Check, recount it as 1000, and close.

    Ref;Time;Type;SKU;Qty
    S1;9:05;out;BOLT;2.000

- **Right:** S1 ships 2,000, and BOLT agrees. README.md says that if a paste doesn't settle such a number, "the browser's language does". It does agree in a browser that's set to `en-DE`.
- **Seen:** S1 is previewed as "New", with −2 and no warning, and the report writes off 1,998, as real losses of −$4,995.00.
- **In the stock list, there's no preview to give it away.** With a cost of `2` in that list, `3.000` is read as 3, and a true count of 3000 writes on +$5,994.00. In German, French and Brazilian browsers, a cost of `1,250` is read as 1,250, and a shipment of `4,000` as 4,000.
- **Dates are American too.** In a French browser, `15/01/2027 9:05` is refused, as needing a time. On March 2, `02/03/2027 9:05` is February 3, and is previewed as too early.

**2. After Tab from a found item's cell, two counts are lost, and the third goes on the wrong line.**

    Shelf,SKU,Item,Unit cost,Expected
    A1,OAT,Oat milk,2,48
    A2,TEA,Green tea,3,70
    A3,RICE,Rice,5,30
    A4,SALT,Salt,1,32
    A5,SOY,Soy milk,2,28

Type `44` and `70`, with Tab after each. Add OAT as a found item at A2, and go on from its cell with `4`, `30`, `32` and `28`, with Tab after each. Check, recount the found item as 4, and close.

- **Right:** Tab goes on to the next cell, as it does from any other cell that's just been filled. RICE, SALT and SOY agree, and nothing is written off, as happens with Enter.
- **Seen:** after the `4`, nothing has the focus. The `30` and `32` go nowhere, and the `28` is saved as RICE's count. The report writes off 2 RICE, for −$10.00, and SALT and SOY are uncounted. Someone who's watching the screen would notice, but not someone who's typing from the printed sheet.

**3. Items that share only a size can pair as lookalikes, which hides a loss.** Count A1 as 36 and B7 as 44, and close.

    Shelf,SKU,Item,Unit cost,Expected
    A1,1001,Hoodie (Size: Large),12,40
    B7,2500,Apron (Size: Large),10,40

- **Right:** real losses of −$48.00, and a surplus of +$40.00, as without the colons. README.md says that names have to share "not just a size", and both words are on its list of sizes.
- **Seen:** real losses of $0.00, and a card that says "Rebook 4 from SKU 1001 to SKU 2500". `Gin • 1L` also pairs with `Paint • 1L`, and so do those two with `[large]` or `½L` in place of `• 1L`.

**4. Some plain lookalikes never pair.** Do the same, with the names `HP 302 Black` and `HP 302 Colour`.

- **Right:** they pair, as `Canon 302 Black` and `Canon 302 Colour` do. They share two words of three, and neither is a size, which is README.md's rule.
- **Seen:** there's no mix-up, and 4 are written off, as real losses of −$48.00. `7UP 330ml` doesn't pair with `7UP 500ml` either, though `Cola` does in those sizes. Nor do two sizes of `WD-40`, or `LG TV 43` and `LG TV 50`.

### For the owner to decide

These follow README.md, or it doesn't cover them, but each could hurt a user. I tried them all. OAT is from the first review's records, with 48 expected, in cases of 12, at $2.

1. **Should the setup still keep quiet about the columns that it chose?** That limit reaches money and quantities, and not just shelves. With 2 under `Unit cost (USD)` and 5 under `Price`, 4 missing OAT are a loss of $20.00. With 2 under `Unit price` and the line's total of 96 under `Cost`, they're $384.00. With 4 under `Expected` and `CS` under `UOM`, a count of 44 writes on 40. With the 4 cases on hand under `Case qty`, the sheet says "cases of 4", which shows the counter a part of the record.
2. **Should removing a found item ask first, once it has been counted?** A found item is always sent back, and **Remove** then sits beside its empty cell, one Tab away. One press drops the line and its count, with no question and no Undo. The 4 OAT that had been found were then written off at A1.
3. **Should a half-typed entry be safe while its counter looks at another tab?** Type `3 cases plus `, switch tabs, come back and type `4`. Coming back selects the whole entry, so the count is saved as 4, and not 40.
4. **Should `000123` and `123` be one reference?** A spreadsheet drops such zeros. The same shipment of 4, pasted once each way, is applied twice, and a true count of 44 writes on 4.
5. **Should stock on hand that's below zero be flagged?** With OAT counted as 48, and 60 shipped afterward, the line "Agrees", with −12 on hand and no note.
6. **Should `2 cases x 3` and `10-2` be refused for an item that comes in cases?** They come to 6 and 8, where a counter may mean three stacks of two cases, or 10 cases and 2. The cell does show its total.
7. **Should saving a count's time, unchanged, keep its seconds?** A true count of 44 at 9:10:40 moves to 9:10:00, ahead of a shipment of 4 at 9:10:15. Those 4 are written off, with a note.

### What else I tried, and found right

- Killing the browser just after a count, a half-typed entry, a counter's found item and a close. Each was there when it was started again, and the counter's sheet came in whole.
- Typing with no pause down 3,000 lines, and at a typist's pace on a processor that was slowed six times. Every entry reached its own cell. So did one that was scrolled out of view as it was typed, and one from a composing keyboard.
- Stock lists with a byte order mark, other line endings, other encodings and stray quotation marks. Each was read rightly or refused. So were half a date, a two-digit year and bad limits in the setup form.
- The largest costs and quantities that are allowed, in the report and its download. Printing a report with 336 adjustments, which drew them all. The practice, by touch, on a screen 360 pixels wide.
- Reports in which every name is like every other. With 3,000 lines that differ, closing took 4 to 5 s, and each **Not a mix-up** took 3 to 4 s. With 10,000, each took 40 s.

I didn't try another browser, a real phone or a power cut. The issue left out the check of what README.md calls proved.
