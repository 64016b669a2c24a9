# Coffee Lot Shares

A cooperative pools coffee from many farms long before anyone knows its price. This page follows each farm's share as the coffee is dried, hulled, graded and sold, and works out what each farmer is owed, to the peso. Shares go by dry weight, so water earns nothing, and a step that loses too much is held until someone gives a reason.

It has no server and no accounts, and keeps the season only in your browser. It's written in Stet, whose pages are experimental, and has been tried only in Chromium.

## Starting it

With Stet installed, run the first of these commands in this folder, and open the address that it gives.

    stet run --watch    # serves the page at http://127.0.0.1:8080
    stet test           # runs the tests, some of which need Chromium
    stet prove          # proves the claims
    stet release        # writes the site to site/dist, for any static host

A first visit shows a made-up season to try things on.

## From delivery to payday

These figures are as an English browser shows them. A test in site/src/app.tests follows the same steps.

1. Press **Start your own**, type `My harvest` as the name, and press **Start the season**.
2. Press **New delivery**, and enter `Ana`, a weight of `120` and a moisture of `45`. The form says that's 66.0 kg of dry coffee. Press **Add to the board**.
3. Do the same for `Bea`, with `110` and `60`. Hers is wetter, and is 44.0 kg of dry coffee.
4. Open the **…** menu on lot 1, choose **Combine…**, tick lot 2 and press **Combine**. Lot 1 now weighs 230.0 kg, and is 60.0% Ana's and 40.0% Bea's.
5. Press **Dry** on its card, and enter a weight of `125` and a moisture of `12`. The form shows that all 105.0 kg of the loss is water. Press **Record**.
6. Press **Hull**, and enter `102.5` and `12`. This time the 22.5 kg lost is husk. Press **Record**.
7. Press **Grade**, enter `102.5` as Excelso and a moisture of `12`, and press **Record**.
8. Press **Sell**, and enter `Roaster` as the buyer and `3,000,000` as the proceeds. The form gives Ana $1,800,000 and Bea $1,200,000. Press **Record the sale**.
9. Go to **Paydays** and press **New advance**. Enter `Bea` and `200,000`, and press **Record the advance**.
10. Press **New payday**. Ana gets $1,800,000 and Bea $1,000,000, which is $2,800,000 in all. Press **Record the payday**.

Open **Payday 1** for its sheet to sign, its spreadsheet and its statements. **Farmers** now shows $3,000,000 earned, $3,000,000 paid and $0 owed, and each name opens a statement. **Losses** lists the three weighings, and **Season** downloads a backup or a spreadsheet of payments by lot.

## What's proved, and what's only tested

The proofs cover recording an entry and working out the figures, for calls that return. The page around that is only tested, including what a form records, what's shown, printed or downloaded, and where Undo stops. Undo, "Take it back" and replacing the season aren't entries, so a rule about entries doesn't bind them.

**A lot's payments add up to its proceeds, to the peso.** That's proved. So is that each is less than a peso from the farm's exact share of the dry weight, that a farm with no coffee in the lot gets nothing, and that no farm gets more than one with more coffee in it. The rows of the spreadsheet by lot are proved to be those payments, and to add up to each lot's proceeds and each farmer's earnings.

**Extra water never earns a larger share.** It's proved that a delivery counts for its dry weight alone, and that two seasons that differ only in water have the same shares and payments, if their splits and grades take the same fractions. It's also proved that water in place of coffee can't raise a farm's part of the lot that it joins. It's only tested that this lasts through the later steps, and that added water changes no hold. Water that the meter misses is under "Limits".

**A step that loses too much is held until someone records a reason.** It's proved that a new weighing is held exactly when it breaks one of the three limits under "Weighing and holds", by the gain that's counted for its lot. No entry but a reason changes a held lot, except that a merge changes whose coffee is in it. Accepting, discarding or taking back the weighing keeps it with its reason. Without a reason, coffee is proved never to rise more than 1% above its lowest, however it's split or pooled. It's only tested that exactly 1% passes, and that taking back another entry ends no hold.

**Every farm's coffee is accounted for.** It's proved that each dry milligram delivered is in a lot or was lost in a recorded step, and that losses and splits are shared in proportion. A weighing leaves cards with the weight and moisture that were read, and the mix of farms that went in, to within a milligram for each grade. A statement's sold, in-process, husk and unexplained weights add up to her dry weight, and the weights given to her trail's pale bars add up to what she has in each stage. How her loss divides between husk and unexplained is only tested, as are her total on the scale and the drawing.

**Water is kept apart from unexplained loss.** It's proved that a step's water, husk and unexplained loss add up to its drop on the scale, that nothing is unexplained if only water and the expected husk are gone, and that missing coffee isn't called water, beyond 50 g of rounding.

**Paid plus owed minus ahead is what was earned.** That's proved for each farmer and for the season. So is that nobody is both owed and ahead, and that the list of who'd be ahead after a corrected sale is right for the payments shown. It's only tested that the season's earnings equal its proceeds, and that a correction does what its form showed.

**Only an advance hands a farmer more than she's owed.** That's proved. So is that a payday gives each farmer who isn't left out just what she's owed, rounded down, and is accepted unless nobody is on it. Its number is proved to be higher than any listed payday's, and not that of one taken back. That the numbers have no gaps is only tested, as is putting its amounts together by farmer for the sheet and the spreadsheet.

**Money that was handed over never changes or stops counting without a name and a reason.** It's proved that no entry removes an amount or changes its date or pesos, that only a merge changes its farmer, and that it's voided at most once, with a reason that stays. Taking back an advance, a payday or a void is proved to need a reason and to leave a lasting record. It's only tested that the record has the right amounts, that a merge that moved money needs a reason too, and that going back over other entries changes nobody's pay.

**A merge loses no delivery or pay, and counts none twice.** It's proved that the farmer who's kept has the deliveries and pay of both, that everyone else's are as they were, and that the dropped spelling has nothing left. No lot's weight, hold or proceeds changes, and no other entry merges anyone. It's only tested that her shares are those that one spelling would have had, and that the right farmers are named when an odd peso moves.

**An entry does what it says, or nothing.** It's proved when each kind is allowed, what it does, and that a refused one changes nothing. Each new cancellation, corrected sale, change of allowances, void and merge is listed with a name and a reason, and no later entry alters that list. A delivery or an advance goes to the first farmer with that name, and no new entry gives two farmers one name. Which spellings are one name, and which statements show a change, are only tested.

**A season is saved whole, and one that can't be read is kept.** It's proved that what's handed over to be saved has every entry, and that the page discards a season that it can't read only after a yes. That a reload or a backup brings back the same season is only tested, as is keeping the unread text.

Everything else is only tested, including reading typed pesos, dragging, the season's totals, the log of losses, a lot's history and the layout on a phone. The tests make generated entries both in a season and in plain books, and compare every card, hold, refusal and balance. They also open, pay and merge a season of 3,000 deliveries from 300 farmers. That each statement starts a new page was checked by hand.

## The other rules

### Lots

- A card's column is the last step that it was weighed out of. Lots go forward one stage at a time, and are sold whole once they're graded. Sold has the latest sale first, and a correction doesn't move one.
- Drag a card to the next stage to weigh it, or onto another to combine them. A drop counts only on what can be seen under the pointer. A card's button and menu do the same from the keyboard, and can also split it or weigh it again. Its number opens its shares and history, and N opens a new delivery.
- Only lots of the same stage and grade combine, by the dry weight that they have then. A loss stays with the farms that were in the lot at the time.
- Nothing is deducted from the proceeds. Odd pesos go to the largest remainders, and in a tie to the farm that joined the lot first.
- Weights are read to 0.1 kg, up to a million, and moisture to 0.1%, from 0 to 80%. A field that can't be read says how to write it.
- A farmer's trail has a pale bar for each lot in process. In Receiving, a solid bar is as much of one delivery as has gone on to Drying.

### Weighing and holds

Every weighing asks for the moisture afresh, and is held if its dry weight breaks one of these limits.

1. It may lose no more than its allowance, which starts at 2% for drying, 20% for hulling, 1% for grading and 0.5% for weighing again. Each step is judged alone.
2. A hulling may lose no less than 3 points under the expected husk. That starts at 18%, and is the most of a loss that's called husk.
3. It may gain 1% in all, as a meter's error. That's measured from the coffee's lowest reading since it was delivered or a reason was accepted. Both parts of a split keep the gain, and a combined lot takes the largest of its parts'.

A hold ends with a name and a reason, which either accepts the weighing or discards it. Losses shows each weighing with any reason and the allowance that it was judged by. A loss is shown rounded up, or down if it's too little, so one that's held never looks allowed. In the season's totals, "Unexplained" adds up the steps that lost, and "Gained" those that gained, if any did. A statement's unexplained weight is net.

### Paying

- **Paid** is a farmer's advances and payday amounts that aren't void. What she has earned beyond that is **Owed**. What she's been paid beyond her earnings is **Ahead**, which is totaled apart and comes out of only her own later earnings.
- Proceeds and advances are from 1 peso to a trillion, typed as 1500000, 1.500.000 or 1,500,000 in any language. The groups are threes with one kind of mark, and the first can't begin with 0.
- A payday rounds down to a multiple of 1, 50 or 1,000 pesos, and leaves off anyone who'd get nothing. Its form can tick or untick everyone, keeps its total and button in sight, and fits amounts up to $999,999,999 in a window 360 pixels wide, where they go under her name.
- Paydays are numbered from 1. A restored backup goes on from its own numbers.
- A delivery, an advance or a payday can be dated earlier than today, but not later. The date is only a label, so a payday pays what's owed now. The list on Paydays goes by date and then by what was recorded last, newest first. A statement has the oldest first.
- An advance, or one farmer's amount on a payday, can be voided. It stays in sight, but counts in no total and leaves the payday's spreadsheet. Her statement is still printed with that payday's.

### Names and merging

- Farmers are told apart by name, ignoring capitals, spacing and characters that don't show. Accents count. Any kind of space is an ordinary one, but a zero-width space is dropped, so it doesn't part two words. A name in which nothing shows is refused.
- A new name on a delivery or an advance adds a farmer. She's in the Farmers table and the forms' suggestions if she has any advance, even a void one. If she has only canceled deliveries, she's named below the table, and her name stays taken.
- **Correct the name** is on her statement. Giving another farmer's name there offers a merge, after showing what each has delivered, earned and been paid. The page never merges anyone by itself.
- The merged farmer has the other's name, and the coffee, pay and changes of both. The dropped spelling is free again, and its statement's address opens hers. If a payday paid both, she has one line, one row and one statement, and each amount can still be voided by itself.
- **A merge can move an odd peso,** even to or from a farmer who has been paid. Her one share of each lot is rounded once, since two rounded payments could add up to a peso or more from it. The form first names anyone whose earnings would change.

### Changing and taking back

- A sale can be corrected at any time, and the form first names each farmer in the lot who would then be ahead. A delivery can be canceled until something is done to it, and then counts in no total. The allowances and the expected husk can be changed.
- Those changes, voids and merges each need a name and a reason. Losses lists them, newest first, with the figures before and after, and a statement has those that concern its farmer's name, coffee or money. Saving a form with nothing changed records nothing.
- Undo goes back up to 50 steps, until the page is reloaded or another tab makes a change. "Take it back", under Season, removes the last entry even after a reload. Both usually leave no trace, so this isn't an audit trail.
- The exceptions are a held weighing, an advance, a payday, a void, and a merge whose dropped spelling had any pay, even void. Undo stops at those, and "Take it back" asks for a name and a reason. Losses then keeps the weighing, or the farmers, amounts and any void's reason, but no statement does. A farmer who has since been removed is shown by the name that she had.
- Undo can bring back a hold that was taken back, but none of the other exceptions.

### Saving

- Starting a new season or restoring a backup replaces everything, including the pay and the reasons. The page warns first, unless it's the untouched example, and Undo brings the old season back.
- If another tab changes what a form is about, the form closes and says why. Undo and "Take it back" refuse to erase what another tab has just saved.
- If a saved season can't be read, every screen says so and offers its text to download, until that's discarded. Each such text is kept through new entries, other seasons and reloads. The warning isn't printed.

### Old seasons

The rules have changed between releases. Each entry is read by the edition of the rules that it was made under, so an old season opens with the lots, holds and payments that it had, and new entries follow today's rules. That's only tested, on seasons that earlier releases saved. It's proved that an old entry follows the same rules as a new one, apart from these differences.

- The original edition allowed a gain of 1% at every weighing. Where its gains add up to more, the weighing is given a reason that says so as the season opens.
- Before changes needed a reason, a hulling couldn't lose too little. Such a change is listed with "No reason recorded".
- Before gains were exact, each was rounded up, which held some totals of exactly 1%. Those holds stay, but a new weighing of that coffee goes by its exact gain.
- In all of those editions, an unusual space, or a character that doesn't show, made another farmer. Both stay, and a new entry goes to the one who was added first. Saving the name on either statement offers to merge them.

A backup says for itself which entries are old, so one that's edited by hand can pass a new entry off as old. A tab that's still running an earlier release reads new entries by its old rules, so reload it.

## Limits

- Water that the meter misses counts as coffee. The limit on gains doesn't catch it at delivery, or in place of husk, since a hulling may usually keep from 80% to 85% of the dry weight. With an accepted reason, any gain is credited.
- The same kilos split off a wetter lot are less coffee. If the parts sell at different prices, a payment can go either way.
- Several small losses in a row aren't held, and a small lot's loss can pass unheld if it's pooled with a large lot first.
- After splits or pools between gains, a gain can be rounded up by less than a part in a trillion at each weighing, so a total that close to 1% could be held.
- A mistyped delivery that's been pooled is cured only by taking back every later entry.
- A lot's number is used again after its delivery is taken back.
- A lot that's split on the day that it was made loses the line of its history that says where it came from. No share or payment is affected.
- Correcting a name changes it on earlier paydays, with no reason or trace.
- A payday's statements each have the whole season, so they're long, and slow for hundreds of farmers.
- Undo can't bring back a replaced season once pay has been recorded in the new one.
- Restoring an earlier backup offers its missing paydays again, with no warning.
- When the browser's storage is full, the page says so, and new entries are only in that tab until a save works. If another tab saves first, this one saves nothing more, so download a backup from it before you reload.

## The code

It's all in site/src. The types, functions and claims are in rules/, which has no views. Begin there with board.stet.

| In rules/ | What it has |
|-|-|
| amounts, example | What can be typed, which is checked in a file too, and the made-up season |
| board, lots, coffee, shares, losses, gain | The lots, whose coffee is in them, and what can be done to them |
| journal, season, taking_back | Every kind of entry, what each does, and what removing the last one needs |
| editions, saved, replay | The editions, the saved format, and opening a season from it |
| payouts, balances, paydays, handouts | What's been paid and is owed, a new payday, and a recorded one by farmer |
| names, merging, resharing | Telling farmers apart, and making one of two |
| account, trail, totals, weighings, changes, payroll | The figures for the screens and the spreadsheets |
| effects, recording, fairness, lineage | What each entry has to do, and what follows for a farmer. These are only for the proofs |

| Elsewhere | What it has |
|-|-|
| app, books, unread, desk | The page, the open season with its Undo, any that couldn't be read, and which form is open |
| board/, farmers/, paying/, losses/ | The four screens |
| forms/ | The dialogs, with their shared fields in frame and signing |
| parts/ | What the screens share |
| helpers.tests, rules/entries.tests, rules/three_farmers.tests | The steps and seasons that tests share |

A season is saved as its entries, so a change to what an entry does would change old seasons too. Give it a new edition in editions.stet and saved.stet, and add a season from before it to old_seasons.tests. The spec functions, plain_books.tests and `model_of` in whole_seasons.tests look like copies of the code, but they're what checks it, so keep them apart from it and from each other.

The page uses Stet's look, data tables, dialogs, menus, combobox, toasts, tooltips, shortcuts, file button, icons and undo. It leaves these parts:

- extra/sortable's board can't drop one card on another, so the page uses that package's `dragging` under its own columns.
- The screens are links and not tabs, so that Back works and a statement has an address.
- Lots to combine and the farmers on a payday are checkboxes, and not a MultiSelect, so that all their figures are in sight. A table's own selection would begin with nobody picked. "Follow a farmer" only picks, so it's a plain select.
- The trail isn't a tree_view, since its branches join again, and it isn't in a zoomable, since it's made to be printed.
