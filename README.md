# Coffee Lot Shares

A board for a coffee cooperative. Farmers' deliveries are pooled, dried, hulled, graded and sold, and each farm's share follows its coffee to the last peso. It's a web page with no server, written in Stet, whose pages are experimental. It has been tried only in Chromium.

    stet run --watch    # serves it at http://127.0.0.1:8080
    stet test           # runs the tests, some of which need Chromium
    stet prove          # proves the claims
    stet release        # writes the site to site/dist, for any static host

## Using it

A first visit shows a made-up season. Try things on it, and then choose **Start your own**.

- **New delivery** (or N) weighs in a farmer's coffee, with its moisture.
- **Drag a card** to the next stage to weigh it there, or onto another card to combine them. A card's button and its menu do the same from the keyboard, and can also split it or weigh it again. Its number opens its shares and history.
- **Farmers** has what each has earned, been paid, and is owed or ahead. Her statement, to print, leads with those, and has a drawing of her coffee's way into the lots that sold. **Correct the name** is there too, and merges two spellings of one farmer.
- **Paydays** records and lists advances and paydays. Open a payday for its sheet, its spreadsheet and its farmers' statements, or to void an amount.
- **Losses** lists every weighing, with its water, husk and unexplained loss, and any reason. Below that are the canceled deliveries, corrected sales, changes of allowances, voids and merges, and any pay that was taken back.
- **Season** downloads a backup or a spreadsheet of payments by lot. The season is kept only in this browser.

## The rules, and what's proved

These limits apply to every rule below:

- The proofs cover recording an entry and working out the figures (site/src/rules), for calls that return. The page around that is only tested: that a form records what was typed, that each figure is shown, printed and downloaded as it was worked out, and that a reload or a backup brings back the same season.
- Undo and "Take it back" aren't entries. They remove the latest one with its reason, and leave a record only where a rule below says so. Where Undo stops is only tested.
- Starting a new season or restoring a backup replaces everything, including the pay and the reasons.

**A lot's payments add up to its proceeds, to the peso.** That's proved of every sold lot. So is that each payment is less than a peso from the farm's exact share of the dry weight, that a farm with no coffee in the lot gets nothing, and that no farm gets more than one with more coffee in it.

**The spreadsheet of payments by lot has what was earned.** It's proved that each row is a farm's payment for a sold lot, that a lot's rows add up to its proceeds, and that a farmer's rows add up to her earnings.

**Paid plus owed minus ahead is what was earned, to the peso.**

- Proved: this holds for each farmer and for the season. Her earnings are her payments for the lots that sold, and her pay is her advances and payday amounts that aren't void. She's never both owed and ahead, and her being ahead takes nothing off the total owed. The form for correcting a sale works out rightly who would be ahead with the payments that it shows.
- Only tested: the season's earnings equal its proceeds, and a correction then does what its form showed.

**No payday hands a farmer more than she's owed at that moment.**

- Proved: only an advance can do that. A payday gives each farmer who isn't left out exactly what she's owed, rounded down, and is accepted unless nobody is on it. Its number is higher than any listed payday's, and isn't that of one that was taken back.
- Only tested: the numbers have no gaps, and the forms refuse a date after today.

**Money that was handed over never changes or stops counting without a name and a reason.**

- Proved: no entry removes an advance or a payday amount, or changes its date or pesos. Only a merge changes its farmer. It can be voided once, with a name and a reason, which stay and are listed among the changes. Taking back an advance, a payday or a void needs a name and a reason, and leaves a record that doesn't change.
- Only tested: that record has the right amounts, taking back a merge that moved money needs a reason too, and going back over any other entry changes nobody's pay.

**A merge loses no delivery or pay, and counts none twice.** But it can move a sold lot's odd pesos, even to or from another farmer (see "Merging two spellings").

- Proved: the farmer who's kept has the deliveries and the pay of both, and everyone else's are as they were. The dropped spelling is left with no coffee, earnings, pay or name. The merge is listed with both spellings, a name and a reason, and no other entry merges anyone. The other rules here still hold afterward.
- Only tested: her shares and earnings are those that one spelling would have had, the right farmers are named when a peso moves, her statement has the changes of both, and each screen, paper and spreadsheet has her once.

**A merge changes no lot's weight, hold or proceeds.** It's proved that every lot, sold or not, stays as it was, but for whose coffee is in it and so who is paid for it.

**Extra water never earns a larger share.**

- Proved: a delivery counts for its dry weight alone. Two seasons that differ only in water give every farm the same shares and payments, if their splits and grades take the same fractions. Water in place of some of a delivery's coffee can't raise its farm's part of the lot that it joins, even by a peso.
- Only tested: water in place of coffee still earns no more once that lot has gone through its later steps, and added water doesn't change which steps are held.

That rule stops in three places:

- Water that the meter misses at delivery counts as coffee.
- So does water that it misses later, which is why every weighing asks for the moisture afresh. It's proved that without a reason, coffee's dry weight can't rise more than 1% above its lowest, however it's split or pooled. That doesn't catch water that takes the place of husk, since the usual allowances let a hulling keep from 80% to 85% of the dry weight. With an accepted reason, any gain is credited.
- The same kilos split off a wetter lot are less coffee. If the two parts sell at different prices, a payment can then go either way.

**A step that loses more dry weight than its allowance is held until someone records a reason.** Each step is judged alone, so several small losses aren't held.

- Proved: a new weighing is held exactly when it's over its allowance, or takes the lot's gains past 1%, or is a hulling that loses more than 3 points less than the expected husk. A held lot goes no further without a reason, and no other entry changes it, except that a merge changes whose coffee is in it. Accepting or discarding the weighing keeps it and the reason as they were given. Taking it back needs a reason too, and keeps both.
- Only tested: taking back any other entry ends no hold, and gains that come to exactly 1% pass. The proof shows that a lot's gains are never counted as less than they are. That they aren't counted as more is tested, and has a limit (see "What the brief left open").

**Every new cancellation, corrected sale and change of allowances has a name and a reason.**

- Proved: each is listed with its day, its reason and the figures before and after, and no later entry alters the list.
- Only tested: which statements it's on.

**An older season opens as it was.** That's only tested, on seasons saved by earlier releases. What's proved is that an old entry follows the same rules as a new one, except for those that came after it: that a change needs a reason, that a hulling can lose too little, and today's ways of comparing names and adding up gains. A backup says for itself which entries are old, so one that's edited by hand can pass a new entry off as old.

**A weighing leaves what was weighed.** It's proved that it leaves one card in the next stage, or one for each grade, and that a check weighing stays in its stage. Each card has the weight and moisture that were read, and the mix of farms that went in, to within a milligram for each grade.

**An entry does what it says, or nothing.**

- Proved: when each kind of entry is allowed, what it does to the lots, and that a refused one changes nothing. A delivery or an advance goes to the first farmer who has that name now, and adds a farmer only if nobody has it. No new entry leaves two farmers with the same name, unless they had it already.
- Only tested: which spellings count as the same name, including spaces and characters that don't show.

**Every farm's coffee is accounted for.**

- Proved: each milligram of dry coffee that a farm delivered is in a lot or was lost in a recorded step. Losses and splits are shared in proportion. A statement's sold, in-process, husk and unexplained weights add up to her dry weight.
- Only tested: how her loss is divided between husk and unexplained, and the total of her deliveries as they were on the scale.

**In each stage, the pale bars of a farmer's trail add up to what she still has in process there.** That's proved of the dry weights that the drawing is given. Drawing them, and the solid bars and ribbons, are only tested.

**Water is kept apart from unexplained loss.** It's proved that a step's water, husk and unexplained loss add up to its drop on the scale. So is that nothing is called unexplained if only water and the expected husk are gone, and that missing dry weight is never passed off as water, beyond 50 g of rounding.

**A season that can't be read is kept.** Keeping its text and offering it to download are only tested. What's proved, by the one claim outside rules/, is that the page's way of discarding it runs only after a yes.

Everything else is only tested, including reading typed pesos, dragging, the season's totals of weight and proceeds, the log of losses, a lot's history and the layout on a phone. The tests make generated entries both in a season and in plain books that know only what was typed, and compare every card, hold, refusal, balance, amount paid and row of the spreadsheet. They also check the example's figures against answers that were worked out separately, and open a season of 3,000 deliveries, pay its 300 farmers and merge ten of them. That each statement starts a new page was checked by hand. The limits on weights, moistures, proceeds and advances are checked as they're typed or read from a file.

## What the brief left open

- A drop counts only on a card or a column that can be seen under the pointer. On a bar or a message, or outside the window, it does nothing and no card is marked.
- A card's column is the last step that it was weighed out of. Lots go forward one stage at a time, and are sold whole once they're graded. Only lots of the same stage and grade combine.
- A loss stays with the farms that were in the lot at the time. Lots combine by the dry weight that they have then.
- Each kind of step has its own allowance: 2% for drying, 20% for hulling, 1% for grading and 0.5% for weighing again. Hulling's has to cover the husk. Up to 18% of a hulled lot is labeled as expected husk. All five can be changed.
- A hulling is held if its dry loss is more than 3 points under the expected husk, which usually means under 15%. Exactly 3 points under passes. That holds even for a gain that a meter's error would excuse in another step.
- An allowance is for one step, so small losses don't add up, and several in a row aren't held. A loss is shown rounded up, or down if it's too little, so that one that's held never looks allowed.
- A gain in dry weight of up to 1% in all is credited, as a meter's error. A larger one is held, since it means that a reading is wrong. Small gains add up: the 1% is measured from the coffee's lowest reading since it was delivered or a reason was accepted. It carries over into both parts of a split, and a combined lot takes that of the part that has gained most.
- Exactly 1% in all passes, however many weighings it takes, since the gain is kept as a fraction. There's one limit. If coffee gains, is split or pooled, and then changes weight again, that fraction can need more than 12 digits. It's then rounded up, by less than a part in a trillion at each weighing, so a total that close to 1% could be held. More than 1% never passes.
- Earlier releases rounded a gain up at every weighing, which held some totals of exactly 1%. Their seasons keep those holds, and any reasons that ended them. A new weighing of the same coffee goes by its exact gain.
- The first release allowed 1% at every weighing. Its seasons open with the figures that they had, and a weighing that would be held today gets a reason that says so.
- A season or a backup from before hullings had a lower limit opens with the same lots, holds and payments. Its earlier hullings aren't held for losing too little, and its earlier changes are listed as having no reason recorded. Entries that are added to it follow today's rules.
- A hold ends with a name and a reason, which either accepts the weighing or discards it. Both stay in the log.
- Canceling a delivery, correcting a sale, and changing an allowance or the expected husk each need a name and a reason. Losses lists these changes, newest first, with the figures before and after. A canceled delivery or a corrected sale is also on the statement of each farmer whose coffee it concerns, and a canceled delivery counts in no total. A farmer with only canceled deliveries and no advance is named below the table on Farmers. Saving a form with nothing changed records nothing.
- Each weighing in the log shows the allowance that it was judged by.
- In the Board's summary and the totals on Losses, "Unexplained" is the sum of the steps that lost, and "Gained" is the sum of those that gained, shown only where there is some. With it subtracted, the summary adds up to what was delivered. A statement's unexplained weight is net.
- A farmer's trail has a pale bar for each lot that still has her coffee in process, in any stage. In Receiving, each solid bar is as much of one delivery as has gone on to Drying.
- Odd pesos go to the largest remainders, and in a tie to the farm that joined the lot first. Nothing is deducted from the proceeds.
- If a saved season can't be read, every screen says so and offers to download its text exactly as it was. That lasts through new entries, other seasons and reloads, until the text is discarded with a confirmation. If there are several, each is offered. The warning isn't printed.
- Replacing a season warns first, unless it's the untouched example. A form closes, and says why, if another tab changes what it's about.
- Weights are read to 0.1 kg, and moisture to 0.1%, from 0 to 80%. If one can't be read, its field says how to write it, so 12,5 in an English browser gets "Write it as 12.5, with a point."
- Farmers are told apart by name, ignoring capitals, spacing and characters that don't show. Accents count. So two with the same name are one farmer, and two spellings of one stay two until someone merges them (below). A name stays taken even if its only delivery was canceled.
- Wherever a farmer's name is given, any kind of space is an ordinary one, and what doesn't show is dropped. That includes a zero-width space, so one by itself doesn't part two words. A name in which nothing shows is refused.
- An older season may have two farmers whose names differ only in that way. Both stay until they're merged, and **a new entry goes to the one who was added first**, however the name is written. Saving the name on either one's statement offers to merge them.
- When the browser's storage is full, the page says that it couldn't save, and new entries are only in that tab until a later save works. Use one tab then. If another tab saves first, its season doesn't have those entries, and the first tab saves nothing more, even once there's room. A reload loses them, so download a backup from that tab first.
- There are no accounts, and this isn't an audit trail. Undo (50 steps, until the page is reloaded or another tab makes a change) and Season's "Take it back" remove the latest entries outright, apart from those about pay (below). They do nothing, and say so, if another tab has just saved a change that they'd erase. Undo stops at a held weighing. "Take it back" asks for a reason, and leaves that weighing in the log, so a mistyped delivery that a hold brings to light can still be corrected. A sale can be corrected at any time, and a delivery canceled until something is done to it.

## Paying the farmers

- **Paid** is a farmer's advances and payday amounts, apart from void ones. What she has earned beyond that is **Owed**, and what she's been paid beyond her earnings is **Ahead**, which comes out of her own later earnings. The two are totaled apart. An older season opens with nothing paid.
- An advance is from 1 peso to a trillion, whatever she has earned. A new name adds a farmer. Anyone with an advance, even a void one, is in the Farmers table and is suggested in the forms.
- A payday gives each farmer who isn't left out what she's owed, rounded down to a multiple of 1, 50 or 1,000 pesos. Anyone who'd get nothing isn't on it, and one with nobody is refused. Later entries never change its amounts, and its names are shown as they're spelled now.
- The payday form keeps its total and its button in sight, and can tick or untick everyone at once. From 360 pixels wide, it shows each name and amounts of up to $999,999,999 whole, with no sideways scrolling. On a phone, her amounts are under her name.
- Either date can be earlier than today, but not later. It's only a label, so a payday pays what's owed now. The list goes by that date, newest first, and within a day by what was recorded last. A statement has them oldest first.
- Paydays are numbered from 1, and the number of one that was taken back isn't used again. Restoring an earlier backup goes back to that backup's numbers.
- An advance, or one farmer's amount on a payday, can be voided once, with a name and a reason. It stays in sight, counts in no total and leaves the payday's spreadsheet. The void is among the changes on Losses and on her statement, which is still printed with that payday's.
- Undo stops at an advance, a payday or a void, and at the taking back of one. It still brings back a season that was replaced.
- "Take it back" needs a name and a reason for those three. The changes on Losses then keep what was taken back, with its farmers and amounts, and a void's own reason. It's on no statement. If taking back removes a farmer, the record keeps the name that she had.
- A sale can be corrected after a payday. The form first names each farmer in the lot who would then be ahead, including any who already is.
- Pesos are typed as 1500000, 1.500.000 or 1,500,000, in any browser language. Groups are threes with one kind of mark, and the first doesn't begin with 0. Anything else is refused.
- The Sold column has the latest sale first. Correcting a sale doesn't move it.

## Merging two spellings

- Correcting a name to another farmer's offers to merge the two. The form shows what each has delivered, earned and been paid, and needs a name and a reason. The page never merges anyone by itself.
- They're then one farmer, with the other's name as it's spelled now, and the deliveries, coffee, earnings, advances, payday amounts and changes of both. No lot's weight, hold or proceeds changes. The dropped spelling is free again, and the address of its statement opens hers.
- **A merge can move an odd peso.** She has one share of each lot, so it's rounded once, as if she'd had one name all along. Adding up her two rounded payments could put her a peso or more from her exact share, which the first rule above forbids. So in a sold lot that had both spellings, a peso can pass to or from another farmer, even one who has been paid. The form first names anyone whose earnings would change, and Losses keeps those figures.
- The merge is among the changes on Losses and on her statement, with both spellings as they were then. It's on another farmer's statement only if it changed her earnings.
- If a payday paid both spellings, she has one line on its sheet, one row in its spreadsheet and one statement. The two amounts are shown under their sum, and each can still be voided by itself.
- Undo and "Take it back" remove a merge while it's the latest entry. If the dropped spelling had an advance or a payday amount, that money would stop counting as the other's. So Undo then stops at the merge, and "Take it back" needs a name and a reason, which Losses keeps with both spellings and the amounts.

## The code

| In site/src | |
|-|-|
| rules/ | Plain types and functions, with the claims. Begin at board.stet. effects.stet and recording.stet say what each action has to do, and fairness.stet and lineage.stet what follows for a farmer. payouts.stet, balances.stet and paydays.stet are about paying, and merging.stet and resharing.stet about merging. A season is saved as its list of entries and replayed through these rules, so a change to them also changes how old seasons read, unless it begins a new edition (editions.stet). old_seasons.tests keeps some from earlier releases |
| books.stet, unread.stet, desk.stet | The saved season with its undo, any that couldn't be read, and which form is open |
| board/, farmers/, paying/, losses/ | The four screens |
| forms/, parts/ | The dialogs, and the views that screens share |

It uses Stet's look, data tables, dialogs, menus, combobox, toasts, tooltips, shortcuts, file button, icons and undo. It leaves these parts:

- extra/sortable's board puts rows in order, and can't drop one card on another. The page uses that package's `dragging` under its own columns.
- The screens are links and not tabs, so that Back works and a statement has an address.
- Lots to combine, and the farmers on a payday, are checkboxes and not a MultiSelect, so that all their figures are in sight. A payday doesn't use the table's own selection, which begins with nobody picked. "Follow a farmer" is a plain select, since it only picks.
- The trail isn't a tree_view, since its branches join again, and it isn't in a zoomable, since it's made to be printed.
