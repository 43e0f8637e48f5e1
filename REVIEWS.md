# Reviews

## 2027-01-08, at 2d32b19

Three bugs, all in reading the movement log. Each was seen in the built page, in Chromium, in American English. Unless they say otherwise, the cases use the usual settings and these records, taken at 9:00 on January 15, 2027.

    Shelf,SKU,Item,Case size,Unit cost,Expected
    A1,OAT,Oat milk,12,2,48
    A2,TEA,Green tea,6,3,70
    A10,RICE,Rice,,5,30
    B1,TEA,Green tea,6,3,24

### Bugs, worst first

**1. A row that's mended after the rest of its paste was added can be read a thousand times too large.** Count TEA as 66 at A2 and 24 at B1, at 9:10. At 9:20, paste this log, which has decimal commas.

    Ref;Time;Type;SKU;Qty;Shelf
    P1;9:15;in;OAT;1.200,000;
    S1;9:05;out;TEA;4,000;

S1 is refused, since it needs a shelf. Press **Add 1 movement**, type `A2` at the end of the row that's left in the box, and add that. Check, recount A2 as 66, and close.

- **Right:** S1 ships 4, and TEA agrees. README.md says that such a number "follows the others in its paste", and S1 does ship 4 if it has its shelf before P1 is added.
- **Seen:** S1 is previewed as "New", with −4,000 and no warning. The report writes on 3,996 TEA, for +$11,988.00.

**2. Cases are taken for units when another column says that they're cases.** Count OAT as 96 at 9:10, and add this. Check, recount it as 96, and close.

    Ref,Time,Type,SKU,Qty,UOM
    P1,9:05,in,OAT,4,Case of 12

- **Right:** the row is refused, as it is with `CS`. README.md says that a row is refused if another column has a word for cases. Four cases were received, so OAT agrees.
- **Seen:** it's added as 4 units, with no warning, and the report writes on 44, for +$88.00. `Case(s)`, `Case (12)`, `Cs.`, `12/CS` and `CTNS` are also previewed as 4 units. Under `Ref,Time,Type,SKU,Cases,Units`, the row `P1,9:30,in,OAT,2,3` is previewed as 3 units, and not as 27 or refused.

**3. Yesterday's movement is applied as today's, though another column has its day.** Count OAT as 48 at 9:10, add this, and close.

    Ref,Posting date,Time,Type,SKU,Qty
    P1,14-Jan-27,9:05,in,OAT,4

- **Right:** the row is refused, as it is with `2027-01-14` or `1/14/2027`. README.md says that a row with no date is refused if such a column has another recent day. The receipt is already in the records, so OAT agrees.
- **Seen:** it's added as today's, with no warning, and 4 are written off, as real losses of −$8.00. `14 Jan 2027`, `"Jan 14, 2027"`, `14/01/2027`, `Thu 1/14/2027` and `20270114` are also previewed as today's. A shelf slips by too: OAT with `B1` under `From bin` is previewed at A1, though the count has a shelf B1.

### For the owner to decide

These follow README.md, or it doesn't cover them, but each could hurt a user. I tried them all.

1. **Should a lookalike pair wait while its SKU has an uncounted shelf?** With oat milk 4 short, soy milk 4 over, and a second oat milk shelf uncounted, the card says "Rebook 4 from SKU OAT to SKU SOY". The oat milk may be on that shelf, and the card doesn't say that it wasn't counted.
2. **Should a movement that's pasted again with its type corrected be questioned?** `S1,9:05,in,OAT,4` and then `S1,9:05,out,OAT,4` are both added, and cancel out, so a true count of 44 writes off 4. A row whose shelf and time were both corrected is also taken as new.
3. **Should mending a typo always keep the count's time?** `84` at 9:10, retyped as `48` at 9:11:30, moves past a receipt of 4 at 9:11, which is written off with a note. Emptying the cell at 10:00 and typing `48` moves it past a 9:30 receipt, with no question and no note.
4. **Should a log's other columns be able to stop a row?** A shipment with `Cancelled` under Status is taken as new. With 12 under `Qty` and 8 under `Qty shipped`, it ships 12.
5. **Should Close say that a check would put counts back?** After a late log that explains OAT's count, it only says how many lines will stay uncounted.
6. **Should `3 cases 6 boxes` be refused?** For tea that's sold by the box, in cases of 6, it comes to 54 and not 24. The cell does show its total.
7. **Should the download's codes be fit to import?** SKU `00123` is written as `'00123`, and shelf `1-2` as `'1-2`. That stops a spreadsheet from changing them, but a stock system wouldn't match them.
8. **Is a slow clock on a counter's device worth guarding against?** A true count of 44 that's stamped 9:10, but made after a 9:30 shipment of 4, comes in with no warning and writes off 4.
9. **Does it matter that made-up movements can reveal a record?** With OAT counted as 0, checks put the count back only once shipments had been added that came to 48.

The limits that the owner has let stand still give wrong answers. Two missing $900 phones pair with two pens, for real losses of $0.00. An identical second lot is skipped, and written off. A receipt at 9:00:10 is written off if the count was started at 9:00:50, from current records. `2:05` is in the morning, and an unquoted `1,200` can be read as 1.

### What else I tried, and found right

- 24 random sessions of 40 steps, against a separate model: counts, corrections, emptied cells, movements added and removed, ties in time, checks and reloads. They sent back 121 lines and put back 10 counts. The notices, and each line's count, time, difference and stock on hand, all matched.
- A lead in New York and a counter in Tokyo, with odd names and SKUs, a negative record, a file cut short, and a file brought in twice. The counter's counts were sent back, and put back after a reload.
- Double clicks on Add, Remove, Accept, Close and Not a mix-up. A count changed in a second tab while the first was asking whether to close. Full storage, which the page warns of.
- Other ways to write entries and times, stray quotation marks, and two logs in one paste.
- 10,000 lines with 10,000 movements, whose preview took 4 s. A report on 3,000 lines that all differ took 4 s, and their blank sheet printed to 278 pages in 27 s.

I didn't try another browser, a real phone, or a browser that's killed while saving.
