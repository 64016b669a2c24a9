# Reviews

## 2027-01-09, at 4592bbd

I read the code and its claims, and used the built page in Chromium. I tried chains of merges over advances, paydays and voids, and took each back in turn. I also tried two tabs, double clicks, a season replaced under an open form, full storage, 23 ways to write a reading in English and in Colombian Spanish, odd names and dates, tied shares, printing, small windows and 1,200 random steps. Seasons of 80 and 300 farmers opened in under 5 s, with up to 3,000 deliveries and 20 merges. In all of that I saw no total that didn't add up, and no panic. I found two small bugs.

### Bugs, worst first

**1. A no-break space in a name makes a second farmer, who looks the same as the first.**

- Input: take the ticket's season, and sell the Excelso for $3,000,000. Record an advance of $900,000 to "Óscar Tovar" with a no-break space (U+00A0) between the words, as in a name pasted from a web page.
- Right answer: it's his advance, and payday gives him $600,000. README.md says that farmers are told apart by name, "ignoring capitals and spacing".
- What happened: the form said "This will add a new farmer." Farmers then had two rows that both read "Óscar Tovar", one owed $1,500,000 and one $900,000 ahead, and the payday form gave him $1,500,000. Deliveries do the same, and so does an invisible direction mark (U+200E) after a name.

**2. A lot's history leaves out where the lot came from, if it's split on the day that it was made.**

- Input: Ana delivers 100 kg, as lot 1. Split 40 kg off it to make lot 2. On the same day, split 10 kg off lot 2, and open lot 2.
- Right answer: "How it came to be" includes "40.0 kg was taken from lot 1 to make lot 2", since that's how it came to be.
- What happened: it has just "Lot 2 kept 30.0 kg after a split" and "Ana delivered 100.0 kg at 12.0% moisture, as lot 1". Nothing connects the two lots, or says that lot 2 ever weighed 40 kg. Grades do it too: split 11 kg off the ticket's Pasilla on the day of grading, and "41.0 kg was taken from lot 1 to make lot 4" disappears. Shares and payments aren't affected.

### For the owner to decide

README.md allows each of these. I tried them, and they could hurt someone.

- **A replaced season can be lost for good without a reload.** Replace a season by mistake, and record an advance in the new one. Undo then can't get back to the old one, even once the advance is taken back. The warning names only closing or reloading the page, and no backup is saved.
- **Small losses are never held.** Twenty check weighings of 0.5% each took 1,000 kg to 905.5 kg, with no hold and no reason. The 94.5 kg does show as unexplained.
- **A corrected sale can vanish with no name or reason.** I corrected a sale from $3,000,000 to $4,000,000, and pressed "Take it back". The farmers were owed $1,000,000 less, and Losses had no trace of either act.
- **A merge changes other farmers' earnings, even after they're paid.** Ana, Bea and Caro have 50%, 30% and 20% of a sale for $1,000,003, and are paid in full. Merge Caro into Bea, and Ana is owed $1 while Bea is $1 ahead. Ana's statement then prints the other two names and the reason. With 80 farmers and 80 sold lots, one merge moved seven other farmers' earnings, by up to $2. The form does name them first.
- **With full storage, a payday is called recorded but isn't saved.** "Payday 1 is recorded" appears beside "Your changes couldn't be saved on this device". After a reload everyone is owed again, so they could be paid twice.
- **A hulling can keep from 80% to 85% with no reason.** Two equal deliveries, hulled apart at those limits and then pooled, earned $1,545,455 and $1,454,545. If the difference is water that the meter missed, it's paid as coffee.
- **Water can change what a split earns.** I split 50 kg off a delivery, and sold that part at half the price of the rest. It earned $1,230,000, and the same coffee with 25 kg of water on it earned $1,312,000, since less coffee went into the cheap part.
- **An edited backup gets around the rules.** With its count of old entries raised, a hulling that lost 1% was "Allowed", and a delivery was canceled with no reason.
