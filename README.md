# Household Carbon Receipt

This page helps a family find out which of its good intentions would cut its carbon most. You enter a year of trips, fuel bills, meals and purchases, and the page adds them up like a till receipt, with a low and a high figure for each. Then you try out changes, such as driving less or insulating the attic. The page works them out together, so two changes never claim the same saving. Give them prices and a budget, and it finds the best ones that you can afford.

It runs in the browser, with no server, and keeps what you enter there.

## Running it

You need the Stet toolchain, and Node 22.15 or later. Run this in the project's folder, and open the address that it prints:

    stet run --watch

`stet release` writes the finished site to site/dist. `stet prove` checks the proofs, and `stet test` runs the tests, some of which need Chromium.

## An example

The receipt lists *lines* in four *sections*: trips, fuel bills, meals and purchases. A line is an amount of something, such as km driven, times an *emission factor*, which gives the kg of greenhouse gas (CO₂e) for each km. A factor has a low and a high value, so every result has a *range*. The *single figure* that's printed beside a range is its middle.

A planned change is a *coupon*, which you *clip* on to the receipt to count it. A coupon either uses less of some lines, or is a *swap*, which replaces a share of them with something that has another factor.

1. The first visit shows a sample family. Press **Start a blank receipt**.
2. Press **Add a trip**. Name it Commute, choose the factor Petrol car, enter 50 under "Each time" and 200 under "Times a year", and save. The line weighs 2,200 kg, with a range of 1,700–2,700.
3. Press **Add a fuel bill**. Name it Heating, choose Natural gas, enter 14000 under "Each time", and save. The subtotal is 5,210 kg (4,360–6,060).
4. On the Coupons tab, press the suggestion **Drive less**, enter a price of 0, and save. It's clipped on, and reads "Saves 440 kg (340–540)".
5. Take **Switch to an electric car** in the same way, with a price of 25000. It would save 1,550 kg alone, but it reads "Saves 1,240 kg (560–1,920)", since there's now less driving to swap. The receipt shows:

   | | kg |
   |-|-:|
   | Subtotal | 5,210 |
   | Drive less | −130 |
   | Switch to an electric car | −1,240 |
   | Overlap, counted once | −310 |
   | New total | 3,530 |

   Each coupon is credited with what it *adds* once the other has been made. The *overlap* is what either of them would have saved anyway.
6. Take **Insulate the attic**, with a price of 1500. Above the coupons, the page gives its *verdict*: "“Switch to an electric car” matters most."
7. Below the coupons, enter a budget of 2000, and press **Find the best plan**. The car is out of reach, so the answer is Drive less and Insulate the attic. They cost 1,500, and save 892 kg (739–1,044).

Choose a line to edit it, and press **Add a coupon** to write your own. The People tab shows each person's share. The Factors tab lets you edit the factors, which are rough samples and aren't taken from a published table. The buttons at the top undo a change, print the receipt, save it to a file and open one.

## The rules

### Figures

**Ranges are honest.** A total runs from every factor at its low to every factor at its high, and a saving runs from its worst case to its best. Ranges are rounded outward. They cover only the factors, and take your amounts and percentages as exact. A change that makes things worse reads "Emits … more", beside the range of the extra emissions. Where its range is labelled as a saving, that's below zero.

**Unknown is never zero.** A line with no factor is listed as *unknown*. A figure that leaves out something unknown is *incomplete*, and ends in "+ ?". If all of it is unknown, it has no number. A swap takes nothing off if its factor has been deleted, or if its line's factor is now per another unit. While that swap is clipped, every total, share and saving that it could move is incomplete.

### Amounts and units

A car's factor is per km, whoever is in it. The factor of a flight, a bus or a train is per *seat-km*, which is one km for one traveller, so such a line also asks for its seats. A line with no factor takes its unit from the menu "Measured in".

**A number stays in the unit that it was typed or saved in,** unless you pick another unit, which keeps the number. It's shown and held to its limits in that unit, and adding or removing a factor never changes what it means.

- A factor per km or seat-km fits a number in km or in miles, of exactly 1.609344 km, and gives the same figures either way. Each line has its own menu for this, "Unit of distance", and a new line starts in km. Any other factor, including one per mile, fits only its own unit.
- While the factor doesn't fit, the amount is blank, the form says what it was, and it can't be saved until you type another. A factor that fits, or none, brings back the number that was typed or saved last.
- Picking seat-km under "Measured in" gives km, unless the number was typed or saved in miles. But a line that's already in seat-km comes back to the "Unit of distance" that it had, since looking at a choice and going back never changes what's saved.

**A number with too many decimal places is refused,** in a form or a file, with words that give its limit. Factors take three places, and amounts and a swap's "Each … becomes" take two. Every other number is whole.

### Coupons

**Two changes never claim the same saving.** Each coupon takes its share of what the others have left of a line, so 50% off and 60% off is 80% off. Using less comes first. Swaps follow, from the smallest share to the largest, and the cleaner of two equal swaps is first. What a coupon adds is the year without it less the year with it, and the overlap is printed once. Beside a swap to something dirtier, a coupon is also credited with undoing that swap. So beside a swap to a truck, driving less saves the truck's km, which can be more than the line weighs today.

**A swap is per one unit, which is that of its lines' factors.** So one swap can cover lines in miles and in km whose factors are per km, but not together with a line whose factor is per mile. An unknown line in miles can join either kind. By itself it's swapped per km, unless the new factor is per mile.

**A swap's *ratio* says how many units of the new thing replace each old one.** It belongs to the pair of units that it was typed or saved for, and the form brings it back with that pair. Any other pair starts at 1 if its units are the same, and otherwise starts blank. Once a deleted factor has been replaced, every other pair starts blank.

**An unknown price is never free.** A price is what a coupon costs up front, from 0 to 1,000,000 in no named currency. A blank price is unknown, as a suggested coupon's is at first. The clipped coupons' total price is incomplete if any of them has no price, and has no number if none has one.

**Alternatives are never counted together.** Coupons that you'd do instead of each other are *alternatives*, and two or more of them form a *choice*. A coupon is in one choice at most, and what it adds is worked out as if its alternatives weren't there.

- Clipping a coupon, or saving a clipped one into a choice, unclips the others in the same undo step. If saving an unclipped one joins several that are clipped, the earliest stays clipped. A file with two clipped in one choice is refused.
- A coupon's form lists its alternatives, and naming one from another choice brings in the whole of that choice. Those that you take off the list, or that a deleted coupon leaves, stay a choice among themselves if there are at least two.

### What matters most

**Coupons that overlap are also weighed together.** Two or more clipped coupons are a *set* if they share a line, even an unknown one, directly or through other clipped coupons. A set saves the year without any of its coupons less the year with them all. That's incomplete if any of its coupons is, and has no number if none of them has. Before rounding, the single figures of the sets and of the other clipped coupons add up to the whole saving. Sets are listed after the coupons, with the largest first and unknown ones last. Of two equal sets, the one with the earlier coupon is first.

**The verdict goes to the coupon that adds most,** clipped or not. The largest set takes its place if that set saves something while no coupon adds anything. It also does if it doesn't hold that coupon, and its single figure is above both zero and that coupon's. If nothing saves anything, there's no verdict.

**The verdict says so if something else could save as much.** The winner's *rivals* are the coupons and sets that have no coupon in common with it. A rival is ruled out if its saving is complete, and wholly below the winner's range. A swap or a set whose own saving is incomplete rules out nothing. The verdict names the largest rival that's left, and prefers a coupon to an equal set.

**The best plan saves most within the budget.** A *plan* is any group of priced coupons, at most one from each choice, that costs no more than the budget. What's clipped makes no difference, and the budget is saved with the receipt.

- Plans are compared by their unrounded single figures, and an incomplete saving counts for its known part. Ties go to the cheaper plan, then to fewer coupons, and then to the plan with the earliest coupon that the other lacks.
- The page names each coupon that has no price, or that's within the budget and has an incomplete saving alone.
- "Clip this plan" clips just the plan's coupons, in one undo step. It clips nothing if another tab has changed the receipt since the plan was worked out, other than by clipping.

### People and trips

**Naming people only splits a line between them,** and a line that names nobody is everyone's. It adds no seats, though the page points out a line with more people than seats. Removing a person leaves their lines on the receipt, split between the others that each one names, so the household's total doesn't change.

**A shared trip counts once.** Any line that's under Trips, or is measured by distance, is a trip. Two trips *look alike* if they have the same name, or the same *route*: their factor, distance and times a year. Distances in one unit have to be equal, but one in miles and one in km may be half a mile apart. So 25 miles looks like 40 km, and 1 mile even looks like 1 km.

- When you add or edit a trip, you're shown every look-alike, and have to share one or say that yours is different. A trip that's saved again with the same name and exactly the same route needs no answer, unless a change of unit gives it a new look-alike. Its form still offers to share.
- Sharing leaves just the other trip, with the people and the coupons of both. If only yours has a figure, the other keeps its name and section, and takes your factor, unit, distance, times a year and seats.
- If both trips go by seats, the larger number is kept, and if everyone had a seat, everyone still has. Two one-seat flights that name nobody leave one seat.

### Forms and saving

**A typed name is never dropped.** Text that's left under "Who shares it", "Lines it changes" or "Its alternatives" counts as picked if it's the whole name of just one option, ignoring case and outer spaces. Any other text that isn't blank stops the saving or sharing, with words that name the field.

**Your work isn't replaced unasked.** The page asks before a file, the sample or a blank receipt takes the place of your own. A form warns you if what it edits has changed since it opened. Changes can be undone until you reload, or another tab makes one.

**Older saves and files still open,** with no prices, choices or budget if they had none. A copy of the page that doesn't know miles lists a line in miles as unknown, unless its factor is per mile.

## Limits

The advice has these limits, which the page itself doesn't point out:

- A price leaves out running costs, and a saving leaves out the carbon of making a car or a heat pump.
- Swaps don't chain. A heat pump's electricity has the factor that its own coupon names, and a solar coupon on the electricity bill doesn't reach it.
- The overlap has no "+ ?", even when it leaves out an unknown line. It can also show "<1" from rounding alone.

You may meet these as you use it:

- Plans are compared for up to 16 coupons that have a price within the budget. With more, the page says so, and gives no plan. With 16 coupons on each of 60 lines, the search takes several seconds.
- If you've just typed a budget, the first press of "Clip this plan" does nothing, and the page doesn't say so.
- A number that's out of range in a line's form gets only "This isn't valid." An amount has to be above 0 and at most 1,000,000, with 1 to 99 seats, and 1 to 2,000 times a year.
- Lines with the same name can't be told apart in a coupon's form. A line that you don't name takes its factor's name.
- A file is taken as it stands, so a trip that's in it twice counts twice. Editing one by hand can change the figures unnoticed. A misspelt `times_a_year` is read as once a year, and seats on a car trip multiply it on the receipt, though its form doesn't show them.
- Saving to a file is the only backup, and a browser that's killed can lose its last minute of changes. If the browser's copy can't be read, the page warns you only until your next change. It then sets that copy aside, under the storage key `household.unread`, and has no way to hand it back.
- The sample prints with a blank third page on Letter paper.
- The page has only been tried in Chromium, and not with a screen reader. Stet's support for pages is experimental.

## What's proved

Stet's prover has checked what follows for every possible receipt, whenever the calculation finishes. Apart from the first point, the proofs begin with the receipt as it's saved, and end before its figures are rounded to kg and drawn. A *true* figure is what a separate definition gives with no rounding at all, and the page's own rounding at that stage is far below a microgram.

- **Amounts.** The number in a line's form is only ever counted in its own unit, and is held back just when the factor doesn't fit. Picking a unit keeps the number, and picking the earlier unit again leaves no trace.
- **Miles.** A mile counts as exactly 1.609344 km, unless the factor is per mile. One distance gives the same yearly amount in either unit, and the same coupons work on it.
- **Lines.** Every line is listed once, and weighs its yearly amount times its factor. Each section and the subtotal are the sums of their lines, whoever shares them. A line is changed by just the clipped coupons that name it and have their factors, once each and in the order given above.
- **Ranges.** Wherever the factors lie between their ends, in whole grams, the true figure is inside its range. The range's ends are the true worst and best cases, and its single figure is the true middle. That holds for each line, both totals, the whole saving, each set, and what each coupon adds or would save alone.
- **No saving twice.** What a coupon adds is the year without it less the year with it, leaving out its alternatives. The clipped coupons' single figures never add up to more than they save together, unless one is a swap to something dirtier. The new total is never below zero.
- **The receipt adds up.** In single figures, the subtotal less the coupons and the overlap is the new total. The overlap is whatever is left over, so this doesn't prove that it's zero when no coupons share a line.
- **Sets.** Each set has just the clipped coupons that shared lines join, and no coupon is in two. The true savings of the sets and of the other clipped coupons add up exactly to the whole saving, even beside a dirtier swap.
- **Unknowns.** A line has a figure just when it has a factor in its unit. A total, a person's share or a saving is incomplete just when it leaves out an unknown line, or a coupon that can't be worked out for one of its lines. It has no number just when all of it is unknown. A total price follows the same rule, and is the sum of the prices that are known.
- **People.** A person's share is an even part of each line that they share. If anyone is listed, the shares add up to the lines, with coupons or without.
- **Trips.** Trips with the same route always look alike, even after one is converted to the nearest mile or km, and others only do by their names. A trip is refused just when it has a look-alike that you haven't answered for, unless it counts as unchanged. Sharing leaves one trip as described above, changes no other line, and never loses the only figure.
- **What matters most.** Coupons and sets are ranked by their single figures, with the unknown ones last, and the verdict goes to the winner described above. It only says "matters most" without a doubt if every rival is ruled out.
- **Alternatives.** Clipping or saving a coupon changes its alternatives as described above, and changes no other coupon.
- **The best plan.** It's within the budget, and has no two alternatives and no coupon without a price. No other plan saves more by its true single figure, or wins a tie with it. Its figures are those of the receipt with just its coupons clipped, and every coupon with no price is named. There's no answer just when more than 16 coupons are within the budget.
- **Replacing a receipt.** The step that replaces your receipt only runs after you say yes, or after the page finds that it holds no work of your own. Undo and redo don't ask.

Some rules are checked as the page runs instead. The limits on numbers and units are checked whenever a form or a file is read. That no two alternatives are both clipped is checked on every change, and a change that broke it would stop and not be saved. A number too large to work with would also stop the calculation, and never give a wrong figure.

## What's only tested

- **That the definition of a true figure follows the rules.** On generated households, the ranges, sets, verdict and best plan are compared with those of a separate, simple calculation. The same households check that miles and km give identical receipts, that a coupon's preview matches the receipt, and that what's clipped doesn't affect the best plan.
- **That complete figures can be trusted.** A figure with no "+ ?", other than the overlap, stays as it is once the unknowns are filled in. So does a verdict that names no rival.
- **No saving twice beside a dirtier swap.** The overlap can then be a plus, but a line's savings never add up to more than the gap between that line at its dirtiest and as planned.
- **That the forms save what you entered.** That covers a line's fields and menus, what seat-km gives, a swap's unit and ratio, typed names, and the words for too many decimal places.
- **All that's printed or drawn,** including the rounding to kg and tonnes, that each single figure is inside the range beside it, and the example above. The layout is tested on a phone's screen, but on paper it has only been looked at.
- **Some details beside the proofs:**
  - The shares with coupons add up to the new total itself, and the total price is that of the clipped coupons.
  - The right swaps and coupons are named as incomplete, the verdict names the right rival, and equal sets are in order.
  - The right names look alike, the right trips count as unchanged, and the form shows every look-alike.
  - No run of edits clips two alternatives, and a plan that's out of date is neither shown nor clipped.
  - The page can tell whether a receipt holds your own work, and a file, the sample and a blank receipt all go through the step that asks.
- **The rest of the page:** the suggestions, undo, saving, files, two tabs at once, and the largest figures that the forms take.

## The code

Everything is in site/src.

| Where | What it holds |
|-|-|
| rules/ | The arithmetic and the forms' rules, with the claims that are proved about them. Start at household.stet, which is what's saved, and receipt.stet, which adds it up. |
| rules/proofs/ | The lemmas for those claims. |
| store.stet | The saved household, and undo. app.stet has the claim about replacing it. |
| planner.stet | Runs the search for the best plan in a worker. |
| views/, forms/, wording.stet | What draws the household, what edits it, and how figures are printed. |
| samples/ | The sample factors, family and suggestions. |
| testing/ | The page tests' helpers. |

rules/truth.stet defines the true figures, and rules/model.tests is the simple calculation. Keep both of them, and every spec function, separate from the code that they check. The page tells a number with too many places from other mistakes by Stet's own wording, so those tests will fail if that changes.

The page uses Stet's look, data table, dialogs, tabs, toasts, tooltips, shortcuts, multi-select, file button, avatars, icons and undo. It leaves out three parts that might seem to fit:

- It has no use for extra/sortable, since the order in which coupons are clipped makes no difference.
- It doesn't need widgets/menus, since the toolbar's few buttons fit even on a phone.
- It uses extra/data_table only for the factors. The receipt, the ranking and the best plan are a printed slip, a chart and a short list, each in a fixed order.
