# Reviews

## 2027-01-09, at 4592bbd

I read the code and its claims, and used the built page in Chromium. I tried chains of merges over advances, paydays and voids, and took each back in turn. I also tried two tabs, double clicks, a season replaced under an open form, full storage, 23 ways to write a reading in English and in Colombian Spanish, odd names and dates, tied shares, printing, small windows and 1,200 random steps. Seasons of 80 and 300 farmers opened in under 5 s, with up to 3,000 deliveries and 20 merges. In all of that I saw no total that didn't add up, and no panic. I found two small bugs.

### Bugs, worst first

**1. A no-break space in a name makes a second farmer, who looks the same as the first.**

- Input: take the ticket's season, and sell the Excelso for $3,000,000. Record an advance of $900,000 to "Óscar Tovar" with a no-break space (U+00A0) between the words, as in a name pasted from a web page.
- Right answer: it's his advance, and payday gives him $600,000. README.md says that farmers are told apart by name, "ignoring capitals and spacing".
- What happened: the form said "This will add a new farmer." Farmers then had two rows that both read "Óscar Tovar", one owed $1,500,000 and one $900,000 ahead, and the payday form gave him $1,500,000. Deliveries do the same, and so does an invisible direction mark (U+200E) after a name.

**2. A lot's history leaves out where the lot came from, if it's split on the day that it was made.**

- Input: Ana delivers 100 kg, as lot 1. Split 40 kg off it to make lot 2. On the same day, split 10 kg off lot 2, and open lot 2.
- Right answer: "How it came to be" includes "40.0 kg was taken from lot 1 to make lot 2", since that's how it came to be.
- What happened: it has just "Lot 2 kept 30.0 kg after a split" and "Ana delivered 100.0 kg at 12.0% moisture, as lot 1". Nothing connects the two lots, or says that lot 2 ever weighed 40 kg. Grades do it too: split 11 kg off the ticket's Pasilla on the day of grading, and "41.0 kg was taken from lot 1 to make lot 4" disappears. Shares and payments aren't affected.

### For the owner to decide

README.md allows each of these. I tried them, and they could hurt someone.

- **A replaced season can be lost for good without a reload.** Replace a season by mistake, and record an advance in the new one. Undo then can't get back to the old one, even once the advance is taken back. The warning names only closing or reloading the page, and no backup is saved.
- **Small losses are never held.** Twenty check weighings of 0.5% each took 1,000 kg to 905.5 kg, with no hold and no reason. The 94.5 kg does show as unexplained.
- **A corrected sale can vanish with no name or reason.** I corrected a sale from $3,000,000 to $4,000,000, and pressed "Take it back". The farmers were owed $1,000,000 less, and Losses had no trace of either act.
- **A merge changes other farmers' earnings, even after they're paid.** Ana, Bea and Caro have 50%, 30% and 20% of a sale for $1,000,003, and are paid in full. Merge Caro into Bea, and Ana is owed $1 while Bea is $1 ahead. Ana's statement then prints the other two names and the reason. With 80 farmers and 80 sold lots, one merge moved seven other farmers' earnings, by up to $2. The form does name them first.
- **With full storage, a payday is called recorded but isn't saved.** "Payday 1 is recorded" appears beside "Your changes couldn't be saved on this device". After a reload everyone is owed again, so they could be paid twice.
- **A hulling can keep from 80% to 85% with no reason.** Two equal deliveries, hulled apart at those limits and then pooled, earned $1,545,455 and $1,454,545. If the difference is water that the meter missed, it's paid as coffee.
- **Water can change what a split earns.** I split 50 kg off a delivery, and sold that part at half the price of the rest. It earned $1,230,000, and the same coffee with 25 kg of water on it earned $1,312,000, since less coffee went into the cheap part.
- **An edited backup gets around the rules.** With its count of old entries raised, a hulling that lost 1% was "Allowed", and a delivery was canceled with no reason.

## 2027-01-09, at 63d8cf0

I looked where the review above didn't, in the released page in Chromium. I tried dragging by mouse and by touch, the keyboard, Back with a form open, paging inside a form, sorting, the limit on gains, the trail drawing and long printouts. I also tried a million kilos and a trillion pesos, names like formulas in both spreadsheets, backups that were cut short or doubled, three time zones and seven more languages. In 40 random seasons, half of them with a merge, every payment was within a peso of the share that I worked out in exact fractions. I saw no total that didn't add up, and no panic. I found three small bugs, and didn't retry the two above.

### Bugs, worst first

**1. A card that's let go off the board is combined with another, even one that's out of sight.**

- Input: twelve farmers deliver 50 kg each. In a window of 1280 by 800, scroll down 700 pixels. Drag lot 6 straight up and out of the window, as if to give up, and let go at once, 150 pixels above the page.
- Right answer: nothing is combined. README.md says that a card is combined by dragging it "onto another card", and there's none under the pointer.
- What happened: "Lot 1 now includes lot 6", though all of lot 1 was above the window. Letting go on the page's name in the top bar combined it with lot 3, and below the window with lot 8 or 9. Undo mends it, if the message is noticed. Otherwise the two farms share their losses and prices from then on.

**2. A farmer's trail is wrong about coffee that's still in Receiving.**

- Input: Ana delivers 100 kg at 12%. Split 40 kg off, take that part through to a sale, and open her statement.
- Right answer: the drawing shows the 52.8 kg dry that's waiting, since it says "A pale bar is still in process". It does if the same split is made in Drying.
- What happened: no bar is pale. A solid 88.0 kg leads only to 35.2 kg in Drying, so the rest is drawn just as a loss is. It can also show too much: weigh her whole delivery again at 50 kg and accept that, and the pale bar says 88.0 kg where "Still in process" says 44.0 kg. The tables and payments are right.

**3. A gain of exactly 1% is held, and called 1.1%, if it comes in two steps.**

- Input: Ana delivers 300 kg. Weigh it again at 301 kg, and then at 303 kg, all at 12%.
- Right answer: it passes, as 300 to 303 kg does in one step. README.md credits a gain of "up to 1% in all", measured from the lowest reading, and calls it proved that a weighing is held exactly when it takes the gains past 1%.
- What happened: it's held, with "Dry weight is up 0.7% and 1.1% with its earlier gains, over the 1.0% allowed for a meter's error." So is 301, 300 and then 303 kg, where the lot had gone back to its first weight.

### For the owner to decide

README.md doesn't rule these out. I tried them, and they could hurt someone.

- **Restoring an earlier backup offers a payday again.** I downloaded a backup, paid $3,000,000 and restored it. The form then offered the same $3,000,000, again as payday 1. The warning doesn't say that the backup lacks a payday, and both seasons have the same name.
- **Correcting a name changes who a payday says was paid, with no trace.** After payday 1, I corrected "Ana" to "Zoe", which needs no reason. Its sheet then said that Zoe got the $1,500,000, and Losses listed nothing.
- **A mistyped delivery that's been pooled takes from the other farmers.** Ana and Bea each bring 100 kg, and Ana's is typed as 1,000. The drying is held, but accepting it gave Ana $2,727,273 and Bea $272,727. The only cure is to take back every entry since the pooling.
- **A loss in a small lot isn't held if the lot is pooled first.** Drying 100 kg to 60 kg at the same moisture is over the allowance. Combined with 2,000 kg, the same missing 40 kg is within it, and falls mostly on the other farm.
- **A lot's number is used again after its delivery is taken back.** I took back a held drying of Bea's lot 2, and then her delivery. Caro's delivery became lot 2, and Losses still showed lot 2 with 900 kg unexplained, marked "Taken back".
- **A payday's statements are long.** With 80 farmers, 1,000 deliveries and 100 sales they came to 506 pages, since each has the whole season. With 300 farmers, 3,000 deliveries and 400 sales, the page froze for 54 s to show them.
