# Coffee Lot Shares

A board for a coffee cooperative. Farmers' deliveries are pooled, dried, hulled, graded and sold, and each farm's share follows its coffee to the last peso. It's a web page with no server, written in Stet, whose pages are experimental. It has been tried only in Chromium.

    stet run --watch    # serves it at http://127.0.0.1:8080
    stet test           # runs the tests, some of which need Chromium
    stet prove          # proves the claims
    stet release        # writes the site to site/dist, for any static host

## Using it

A first visit shows a made-up season. Try things on it, and then choose **Start your own**.

- **New delivery** (or N) weighs in a farmer's coffee, with its moisture.
- **Drag a card** to the next stage to weigh it there, or onto another card to combine them. A card's button and its menu do the same from the keyboard, and can also split it or weigh it again. Its number opens its shares and history.
- **Farmers** has what each has earned, been paid, and is owed or ahead. Her statement, to print, leads with those, and has a drawing of her coffee's way into the lots that sold. **Correct the name** is there too, and merges two spellings of one farmer.
- **Paydays** records and lists advances and paydays. Open a payday for its sheet, its spreadsheet and its farmers' statements, or to void an amount.
- **Losses** lists every weighing, with its water, husk and unexplained loss, and any reason. Below that are the canceled deliveries, corrected sales, changes of allowances, voids and merges, and any pay that was taken back.
- **Season** downloads a backup or a spreadsheet of payments by lot. The season is kept only in this browser.

## The rules, and what's proved

The proofs are about the code in site/src/rules, for calls that return.

**A lot's payments add up to its proceeds, to the peso.** That's proved of every sold lot on every board. So is that each payment is less than a peso from the farm's exact share of the lot's dry weight, that a farm with no coffee in the lot gets nothing, and that no farm gets more than one with more coffee in it.

**The spreadsheet of payments by lot has what was earned.** It's proved that each of its rows is a farm's payment for a sold lot, that a lot's rows add up to its proceeds, and that a farm's add up to what her statement says she earned. Writing the rows as text, with their names and dates, is only tested.

**Paid plus owed minus ahead is what was earned, to the peso.** That's proved for each farmer and for the season's total. So is that her earnings are her payments for the lots that sold, that what she's been paid is her advances and payday amounts that aren't void, that she's never both owed and ahead, and that the total owed takes nothing off for those who are ahead. That the season's earnings are all of its proceeds is only tested. The amounts that the form for correcting a sale says would be ahead are proved for the payments that it shows, and tested against what the correction then does.

**No payday hands a farmer more than she's owed at that moment.** It's proved that no entry but an advance does. It's also proved that a payday, as it's worked out for the form, gives each farmer who isn't left out exactly what she's owed, rounded down, whatever anyone else's balance is, and that it's accepted just as it is unless nobody is on it. Its number is proved to be higher than any listed payday's, and not that of one which is kept as taken back. That the numbers have no gaps is only tested, and so are the sheet, the spreadsheet and the rule against later dates, which the forms check.

**Money that was handed over never changes or stops counting without a name and a reason.** It's proved that no entry removes an advance or a payday's amount or changes its date or pesos, that only a merge, with its name and reason, changes its farmer, that each can be voided once, with a name and a reason that then stay, and that the void is listed among the changes. It's proved that an advance, a payday or a void can be taken back only with a name and a reason, that the season then keeps a record with those, and that later entries and taking back leave such records' contents alone. That the record has just the amounts that were affected and is listed on Losses is only tested. So is that taking back a merge that moved money needs a reason too: that's proved of the amounts that the merge is listed with, and finding those is tested. That Undo, Redo and taking back any other entry change nothing that was paid is only tested. Replacing the season replaces all of this.

**A merge loses nothing, and counts nothing twice.** It's proved that the farmer who's kept then has the deliveries of both and has been paid what both were, that everyone else's deliveries and pay are as they were, and that the merge leaves the dropped spelling with no coffee in any lot, no earnings, no pay and no name. It's proved that the merge is listed with both spellings, a name and a reason, and that no other entry merges anyone. The other rules here are proved after a merge as before it. That each screen, paper and spreadsheet has her once is only tested. So are that her statement has the changes of both, that the board is the one that a single spelling would have given, and which earnings move by an odd peso.

**A merge changes no lot's weight, hold or proceeds.** It's proved that every lot, sold or not, keeps its weight, dry weight, stage, grade, hold, weighing, reason, buyer and proceeds. Only whose coffee is in it changes, and with that its payments.

**Extra water never earns a larger share.** It's proved that a delivery counts for its dry weight alone. Take two seasons with the same steps, the same dry weight in each reading and the same proceeds, whose splits and grades take the same fractions. It's proved that every farm has the same shares and the same payments in both, however much water is in any delivery. It's also proved that when a delivery joins a lot and an amount is divided over that lot, water in place of some of its coffee can't raise its farm's part by even one peso. That this lasts to the end of a season is only tested, and so is that poured water doesn't change which steps are held. The rule stops in three places:

- The page has to trust the moisture meter. Water that a delivery's reading doesn't show counts as coffee.
- So does water that a later reading doesn't show, so every weighing asks for the moisture afresh. The farms in the lot are credited with such a gain. It's proved that all the weighings that some coffee goes through, however it's split or pooled, can't together add more than 1% to its dry weight without a reason. That limit doesn't see water that takes the place of husk. A hulling has its own limits, which with the usual allowances let a lot keep from 80% to 85% of its dry weight. With an accepted reason, any gain is credited.
- The same kilos split off a wetter lot are less coffee, and leave more. If the two parts sell at different prices, a payment can then go either way.

**A step that loses more dry weight than its allowance, or a hulling that loses too little, is held until someone records a reason.** It's proved that a new weighing is held exactly when it's over the allowance for its own kind of step, or gains more than 1%, alone or with the lot's earlier gains, or is a hulling whose loss is more than 3 points under the expected husk. So is that no lot comes of such a step without a reason, and that no other action on the board changes a held lot, not even a new allowance, though a merge changes whose coffee is in it. Accepting or discarding a hold keeps the weighing and the reason just as they were given, and no later entry changes them. It's also proved that a held weighing's entry can be taken back only with a reason, and that the season then keeps both. That Undo stops at a held weighing, and that taking back any other entry ends no hold, is only tested.

**Every new cancellation, corrected sale and change of allowances has a name and a reason.** That's proved of every season, and so is that the change is listed with its day, that reason and the figures before and after, and that no later entry alters the list. Undo and "Take it back" still remove the latest entry, with its reason, and a backup replaces them all. Which statements a change is on, and how its figures are shown, are only tested.

**An old entry does what it did.** It's proved that an entry from an earlier release is allowed and does the same as a new one, except that it needs no reason for a change and its hulling can't lose too little. That a file from that release is read as those entries, and so pays the same to the peso, is only tested. A backup says for itself which of its entries are old, so one that's edited by hand can pass a new entry off as old.

**A weighing leaves what was weighed.** It's proved that it leaves one card in the next stage, or one for each grade, and that a check weighing stays in its stage. Each card has its own weight at the moisture that was read, and the mix of farms that went in, to within a milligram for each grade.

**An entry does what it says, or nothing.** It's proved of every kind of entry just when it's allowed, what it does to the lots, and that one that's refused changes nothing. A delivery goes to the one farmer who has that name now, also after a renaming, and adds a farmer only if nobody has it. Which spellings count as the same name is only tested, and so is that a form records what was typed in it.

**Every farm's coffee is accounted for.** It's proved that each milligram of dry coffee that a farm delivered is in a lot on the board or was lost in a recorded step, that a step's loss and a split are shared in proportion, and that a statement's sold, in-process, husk and unexplained weights add up to what she delivered. How her loss is divided between husk and unexplained is only tested.

**Water is kept apart from unexplained loss.** It's proved that a step's water, husk and unexplained loss add up to its drop on the scale, that nothing is called unexplained if only water and the expected husk are gone, and that missing dry weight is never passed off as water, beyond 50 g of rounding.

**A season that can't be read is kept.** It's proved that the page's way of discarding its text runs only after a yes. That's the one claim outside rules/. Keeping, offering and downloading the text are only tested.

Everything else is only tested: the forms, reading typed pesos, dragging, saving, undo, backups, opening a season from an earlier release, the season's weights and proceeds, the log of losses, the trail drawing, and every figure as it's shown. The tests make generated entries both in a season and in plain books that know only what was typed, and compare every card, hold, refusal, balance, amount paid and row of the spreadsheet. They also read the example's figures back against answers that were worked out separately, and open a season of 3,000 deliveries, pay its 300 farmers and merge ten of them. That each statement starts a new page was checked by hand. The limits on weights, moistures, proceeds and advances are checked at run time, as they're typed or read from a file.

## What the brief left open

- A card's column is the last step that it was weighed out of. Lots go forward one stage at a time, and are sold whole once they're graded. Only lots of the same stage and grade combine.
- A loss stays with the farms that were in the lot at the time. Lots combine by the dry weight that they have then.
- Each kind of step has its own allowance: 2% for drying, 20% for hulling, 1% for grading and 0.5% for weighing again. Hulling's has to cover the husk. Up to 18% of a hulled lot is labeled as expected husk. All five can be changed.
- A hulling is held if its dry loss is more than 3 points under the expected husk, which usually means under 15%. Exactly 3 points under passes. That holds even for a gain that a meter's error would excuse in another step.
- An allowance is for one step, so small losses don't add up, and several in a row aren't held. A loss is shown rounded up, or down if it's too little, so that one that's held never looks allowed.
- A gain in dry weight of up to 1% in all is credited, as a meter's error. A larger one is held, since it means that a reading is wrong. Small gains add up: the 1% is measured from the coffee's lowest reading since it was delivered or a reason was accepted. It carries over into both parts of a split, and a combined lot takes that of the part that has gained most.
- The first release allowed 1% at every weighing. Its seasons open with the figures that they had, and a weighing that would be held today gets a reason that says so.
- A season or a backup from before hullings had a lower limit opens with the same lots, holds and payments. Its earlier hullings aren't held for losing too little, and its earlier changes are listed as having no reason recorded. Entries that are added to it follow today's rules.
- A hold ends with a name and a reason, which either accepts the weighing or discards it. Both stay in the log.
- Canceling a delivery, correcting a sale, and changing an allowance or the expected husk each need a name and a reason. Losses lists these changes, newest first, with the figures before and after. A canceled delivery or a corrected sale is also on the statement of each farmer whose coffee it concerns, and a canceled delivery counts in no total. A farmer with only canceled deliveries and no advance is named below the table on Farmers. Saving a form with nothing changed records nothing.
- Each weighing in the log shows the allowance that it was judged by.
- In the Board's summary and the totals on Losses, "Unexplained" is the sum of the steps that lost, and "Gained" is the sum of those that gained, shown only where there is some. With it subtracted, the summary adds up to what was delivered. A statement's unexplained weight is net.
- Odd pesos go to the largest remainders, and in a tie to the farm that joined the lot first. Nothing is deducted from the proceeds.
- If a saved season can't be read, every screen says so and offers to download its text exactly as it was. That lasts through new entries, other seasons and reloads, until the text is discarded with a confirmation. If there are several, each is offered. The warning isn't printed.
- Replacing a season warns first, unless it's the untouched example. A form closes, and says why, if another tab changes what it's about.
- Weights are read to 0.1 kg, and moisture to 0.1%, from 0 to 80%. If one can't be read, its field says how to write it, so 12,5 in an English browser gets "Write it as 12.5, with a point."
- Farmers are told apart by name, ignoring capitals and spacing. So two with the same name are one farmer, and two spellings of one stay two until someone merges them (below). A name stays taken even if its only delivery was canceled.
- When the browser's storage is full, the page says that it couldn't save, and new entries are only in that tab until a later save works. Use one tab then. If another tab saves first, its season doesn't have those entries, and the first tab saves nothing more, even once there's room. A reload loses them, so download a backup from that tab first.
- There are no accounts, and this isn't an audit trail. Undo (50 steps, until the page is reloaded or another tab makes a change) and Season's "Take it back" remove the latest entries outright, apart from those about pay (below). They do nothing, and say so, if another tab has just saved a change that they'd erase. Undo stops at a held weighing. "Take it back" asks for a reason, and leaves that weighing in the log, so a mistyped delivery that a hold brings to light can still be corrected. A sale can be corrected at any time, and a delivery canceled until something is done to it.

## Paying the farmers

- **Paid** is a farmer's advances and payday amounts, apart from void ones. What she has earned beyond that is **Owed**, and what she's been paid beyond her earnings is **Ahead**, which comes out of her own later earnings. The two are totaled apart. An older season opens with nothing paid.
- An advance is from 1 peso to a trillion, whatever she has earned. A new name adds a farmer. Anyone with an advance, even a void one, is in the Farmers table and is suggested in the forms.
- A payday gives each farmer who isn't left out what she's owed, rounded down to a multiple of 1, 50 or 1,000 pesos. Anyone who'd get nothing isn't on it, and one with nobody is refused. Later entries never change its amounts, and its names are shown as they're spelled now.
- The payday form keeps its total and its button in sight, and can tick or untick everyone at once.
- Either date can be earlier than today, but not later. It's only a label, so a payday pays what's owed now. The list goes by that date, newest first, and within a day by what was recorded last. A statement has them oldest first.
- Paydays are numbered from 1, and the number of one that was taken back isn't used again. Restoring an earlier backup goes back to that backup's numbers.
- An advance, or one farmer's amount on a payday, can be voided once, with a name and a reason. It stays in sight, counts in no total and leaves the payday's spreadsheet. The void is among the changes on Losses and on her statement, which is still printed with that payday's.
- Undo stops at an advance, a payday or a void, and at the taking back of one. It still brings back a season that was replaced.
- "Take it back" needs a name and a reason for those three. The changes on Losses then keep what was taken back, with its farmers and amounts, and a void's own reason. It's on no statement. If taking back removes a farmer, the record keeps the name that she had.
- A sale can be corrected after a payday. The form first names each farmer in the lot who would then be ahead, including any who already is.
- Pesos are typed as 1500000, 1.500.000 or 1,500,000, in any browser language. Groups are threes with one kind of mark, and the first doesn't begin with 0. Anything else is refused.
- The Sold column has the latest sale first. Correcting a sale doesn't move it.

## Merging two spellings

- Correcting a name to another farmer's offers to merge the two. The form shows what each has delivered, earned and been paid, and needs a name and a reason. The page never merges anyone by itself.
- They're then one farmer, with the other's name as it's spelled now, and the deliveries, coffee, earnings, advances, payday amounts and changes of both. No lot's weight, hold or proceeds changes. The dropped spelling is free again, and the address of its statement opens hers.
- **A merge can move an odd peso.** She has one share of each lot, so it's rounded once, as if she'd had one name all along. Adding up her two rounded payments could put her a peso or more from her exact share, which the first rule above forbids. So in a sold lot that had both spellings, a peso can pass to or from another farmer, even one who has been paid. The form first names anyone whose earnings would change, and Losses keeps those figures.
- The merge is among the changes on Losses and on her statement, with both spellings as they were then. It's on another farmer's statement only if it changed her earnings.
- If a payday paid both spellings, she has one line on its sheet, one row in its spreadsheet and one statement. The two amounts are shown under their sum, and each can still be voided by itself.
- Undo and "Take it back" remove a merge while it's the latest entry. If the dropped spelling had an advance or a payday amount, that money would stop counting as the other's. So Undo then stops at the merge, and "Take it back" needs a name and a reason, which Losses keeps with both spellings and the amounts.

## The code

| In site/src | |
|-|-|
| rules/ | Plain types and functions, with the claims. Begin at board.stet. effects.stet and recording.stet say what each action has to do, and fairness.stet and lineage.stet what follows for a farmer. payouts.stet, balances.stet and paydays.stet are about paying, and merging.stet and resharing.stet about merging. A season is saved as its list of entries and replayed through these rules, so a change to them also changes how old seasons read. old_seasons.tests keeps some from earlier releases |
| books.stet, unread.stet, desk.stet | The saved season with its undo, any that couldn't be read, and which form is open |
| board/, farmers/, paying/, losses/ | The four screens |
| forms/, parts/ | The dialogs, and the views that screens share |

It uses Stet's look, data tables, dialogs, menus, combobox, toasts, tooltips, shortcuts, file button, icons and undo. It leaves these parts:

- extra/sortable's board puts rows in order, and can't drop one card on another. The page uses that package's `dragging` under its own columns.
- The screens are links and not tabs, so that Back works and a statement has an address.
- Lots to combine, and the farmers on a payday, are checkboxes and not a MultiSelect, so that all their figures are in sight. A payday doesn't use the table's own selection, which begins with nobody picked. "Follow a farmer" is a plain select, since it only picks.
- The trail isn't a tree_view, since its branches join again, and it isn't in a zoomable, since it's made to be printed.
