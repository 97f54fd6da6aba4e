# Household Carbon Receipt

A year of a family's carbon, rung up as a till receipt with a low and a high figure for every line. Planned changes are coupons. Clip some on, and the page gives the new total, what each one adds once the others have been made, and which matters most. Give them prices and enter a budget, and it finds the best plan that you can afford.

It runs in the browser, with no server, and keeps what you enter there. It's written in Stet, whose pages are experimental, and has only been tried in Chromium.

    stet run --watch    # serves the page (needs Node 22.15 or later)
    stet test           # runs the tests, a few of which need Chromium
    stet prove          # proves the claims
    stet release        # writes the site to site/dist

## Using it

The first visit shows a sample family. Change its receipt, or start a blank one.

- **The receipt** takes trips, fuel bills, meals and purchases. Choose a line to edit it. A distance can be in km or miles, by the menu beside its number.
- **Coupons** use less of some lines, or swap a share of them for something else. The page suggests some that suit your lines. A coupon's form also takes its price and its alternatives.
- **The best plan** is below the coupons. Its budget is saved with the receipt.
- **People** shows each person's share.
- **Factors** has the emission factors, which you can edit. They're rough samples of a plausible size, and aren't taken from a published table.

Changes can be undone until you reload, or another tab makes one. The receipt can be printed, or saved to a file and opened elsewhere. The page asks before a file, the sample or a blank receipt takes the place of your own, and a form warns you if what it edits has changed since it opened.

Text that's left under "Who shares it", "Lines it changes" or "Its alternatives" counts as picked if it's the whole name of just one option, ignoring case and outer spaces. Any other text there that isn't blank stops the saving, or the sharing of a trip, with words that name the field.

Factors take three decimal places, amounts and ratios two, and seats, times a year, percentages, prices and the budget none. A number with more is refused, in a form or a file, with words that give its limit. Saves and files from before there were prices open with no prices, choices or budget. A copy of the page from before there were miles lists a line in miles as unknown, unless its factor is per mile.

## The rules

**Two changes never claim the same saving.** Each coupon takes its share of what the others have left of a line, so 50% off and 60% off is 80% off. Using less comes first, then swaps from the smallest share to the largest, and the cleaner of two equal swaps. A coupon is credited with the difference between the year without it and the year with it. What either of two coupons would have saved anyway goes to neither, and is printed once, as the overlap. The overlap has no "+ ?", even when it leaves out an unknown line, and can show "<1" from rounding alone. Beside a swap to something dirtier, a coupon is also credited with undoing that swap. So beside a swap to a truck, driving less saves the truck's kilometres, which can be more than the line weighs today.

**Coupons that overlap are also weighed together.** Two or more clipped coupons that share a line, directly or through other clipped coupons, are a *set*, even if that line is unknown. A set saves the year without any of its coupons less the year with them all. That ends in "+ ?" if any of its coupons is incomplete, and has no number if none has one. Before rounding, the sets and the clipped coupons in no set add up to what you'd save, in single figures. Sets are listed after the coupons, largest first and unknown ones last. Equal sets go by which has the earlier coupon.

**What matters most** is the *top coupon*, which is the one that adds most, clipped or not. The largest set takes its place if that set saves something and no coupon adds anything. It also does if it doesn't hold the top coupon, and its single figure is above both zero and that coupon's. If nothing saves anything, there's no verdict.

**Nothing matters most outright while something apart from it could save as much.** The winner's rivals are the coupons and sets that have no coupon in common with it. It beats one outright if that one's saving is complete, and wholly below its own range. A swap or a set whose own saving is incomplete beats nothing outright. The verdict names the largest rival that isn't beaten, and a coupon before an equal set.

**A mile is never counted as a km.** A line whose factor is per km or seat-km takes its distance in km or in miles, of exactly 1.609344 km, and has the same figures either way. Each line has its own choice, and a new one starts in km. The distance is kept, shown and held to its limits as it was typed, and changing its unit keeps the number. A line in miles stays in miles when it's given a factor per km or seat-km, even in place of one per mile, and when it loses that factor. A line with a factor per mile is always in miles.

**A number belongs to the unit that it was typed or saved in.** Picking a unit under "Measured in" or "Unit of distance" keeps the number, and picking a factor never changes what it means. Km and miles both fit a factor per km or seat-km, and any other factor only takes its own unit. While the factor doesn't fit, the amount is blank, the form says what it was, and it can't be saved until another is typed. A factor that fits, or none, brings back the number that was typed or saved last. Seat-km under "Measured in" gives km, unless the number was typed or saved in miles. But a line that's already measured in seat-km comes back to whichever "Unit of distance" it had, since looking at a choice and going back never changes what's saved.

**Factors and swap ratios stay per km or seat-km,** so one coupon can cover lines in miles and lines in km. A line with a factor per mile can't be in one swap with those. An unknown line in miles can be swapped with either kind, and by itself is swapped per km, unless that's for a factor per mile.

**A ratio belongs to the pair of units that it was typed or saved for,** and a coupon's form brings it back with that pair. Any other pair starts at 1 if its units are the same, and otherwise blank. Once a deleted factor has been replaced, every other pair starts blank.

**A shared trip counts once.** Naming people only splits a line between them. A flight, a bus or a train is counted by its seats, which you enter, and the page points out a line with more people than seats. If you add or edit a trip so that it has the name of another, or its factor, distance and frequency, you're shown every such trip, and have to share one or say that this is different. A distance in miles and one in km count as the same if they're at most half a mile apart, so 25 miles looks like 40 km, but not like 25 km. Two in the same unit are compared exactly. Any line that's measured by distance is a trip for this, whatever its section. A trip that's saved again with the same name and exactly the same route needs no answer, unless a change of unit makes it look like another trip. Its form still offers to share.

**Sharing leaves the other trip,** with the people and the coupons of both, and never an unknown line if either had a figure. If only the copy has one, the trip that's left keeps its name and section, and takes the copy's factor, unit, distance, times a year and seats. But whenever both go by seats, it has the larger number, and if everyone had a seat, everyone still has. Two one-seat flights that name nobody leave one seat.

**Removing a person leaves their lines on the receipt,** so the household's total doesn't change. Each line is split between the others that it names. One that named only that person becomes everyone's.

**Unknown is never zero.** A line with no factor is listed as unknown, and each total that leaves it out ends in "+ ?". A total of nothing but unknowns has no number. A swap takes nothing off if its factor has been deleted, or its line's factor is now per another unit. While it's clipped, every total, share and saving that it could move ends in "+ ?" too.

**Ranges are honest.** A total runs from every factor at its low to every factor at its high, and a saving from its worst case to its best. Ranges are rounded outward, and a single figure is the middle of its range. Beside "Emits … more", the range is of the extra emissions, while one that's labelled as a saving is below zero for those. They cover the factors only, and take your amounts and percentages as exact, however many coupons are on one line.

**An unknown price is never free.** A coupon's price is what it costs up front, a whole number from 0 to 1,000,000 in no named currency. 0 is free, and blank is unknown. Suggested coupons start with none. The clipped coupons' total price ends in "+ ?" if any of them has no price, and has no number if none has one.

**Two alternatives are never counted together.** Alternatives form a *choice* of two or more coupons, and a coupon is in one choice at most. Clipping one, or saving a clipped one into the choice, unclips the others in the same undo step. If saving an unclipped one joins several that are clipped, the earliest stays clipped. A file with two clipped in a choice is refused. What a coupon adds is worked out with its alternatives left out of both years, so they can't give it a "+ ?" either.

**A coupon's form lists its alternatives.** Naming a coupon from another choice brings in the whole of that choice. Any that are taken off the list are parted from it, and stay a choice among themselves if there are two. So do those that a deleted coupon leaves.

**The best plan saves most within the budget.** A *plan* is any group of priced coupons, at most one from each choice, whose prices add up to no more than the budget. What's clipped makes no difference. Plans are compared by their single figures, with no rounding, and an incomplete saving counts for its known part. Ties go to the cheaper plan, then to fewer coupons, then to the one with the earliest coupon that the other lacks. The page names each coupon that has no price, or is within the budget and has an incomplete saving alone. "Clip this plan" clips just the plan's coupons, in one undo step. It clips nothing if it finds that another tab has changed the receipt since the plan was worked out, other than by clipping.

## Limits

- **Running costs aren't counted.** A price is only what a change costs up front.
- **The carbon of making a car or a heat pump isn't counted** in what its coupon saves.
- **Plans are compared for up to 16 coupons** that have a price within the budget. With more, the page says so, and gives no plan.
- **A file is taken as it stands.** Only the forms ask about look-alikes, so a file with one trip in it twice counts it twice.
- **Swaps don't chain,** for now. A heat pump's electricity is priced at the factor that its own coupon names, and a solar coupon on the electricity bill doesn't reach it.
- **The receipt is in the browser's ordinary storage, and saving to a file is the backup.** A browser that's killed can lose its last minute of saves. A save that can't be read is set aside at the next change, under the key `household.unread`, and the page has no way to hand it back.

## What's proved

Apart from those on a line's number, the proofs start from the lines, factors and coupons as they're saved, and stop at the figures that the page is given to draw. That a form saves what you entered, such as a swap's ratio or a typed name, is only tested. So is what's printed.

Nearly all of them are claims in site/src/rules, and they hold for every call that returns. Figures are kept in whole *parts*, at 630,000 to a microgram. A *true* figure is the one that truth.stet defines, with no rounding at all.

**A line's number** (`GivenAmount`)
- A number starts in the unit that it was saved in, or that's beside the field as it's typed. Whatever the factor, it's only counted in its own unit, and there's no amount to save just if there's no number or the factor doesn't fit.
- Picking a unit keeps the number, and picking the earlier unit again leaves no trace. That the form's fields and menus are wired to these rules, and what seat-km gives, are only tested.

**Lines** (`Receipt.new`, `activity`)
- Every line is listed once. Its low and high are its yearly amount times its factor's, and the subtotal's are their sums, whoever shares it. A section's total is the sum of its lines (`Receipt.total_of`).
- A line that's saved in miles is never counted as that many km. With a factor per km or seat-km, each mile is exactly 1.609344 km. With a factor per mile, it isn't converted.
- One distance has the same factor and yearly amount in miles as in km, and the same coupons can be worked out for it (`miles_count_as_km`).
- A line is changed by just the clipped coupons that name it and have the factors that they need. Each acts once, by its own percentage and swap, in the order given above.

**Ranges** (`Receipt.new`)
- For any whole number of grams between each factor's ends, the true figure is inside its range. That's so of each line, the subtotal, the new total, what you'd save, and what each coupon adds or would save alone.
- The ends of those ranges are the true worst and best cases, rounded outward to a part. Each middle is within a part of the true one.

**No saving twice** (`Receipt.new`)
- What a coupon adds is the year without it less the year with it, with the other clipped coupons made in both, except for its alternatives.
- The single figures of the clipped coupons never sum to more than what they save together. This is about middles only, and says nothing while any clipped coupon is a swap to something dirtier.
- In single figures, the subtotal less the coupons and the overlap is exactly the new total. The overlap is whatever is left over, so this doesn't say that it's zero when no coupons share a line.
- The new total is never below zero, even at its low end.

**Sets** (`Receipt.new`)
- Each set has just the clipped coupons that shared lines join, and at least two. No coupon is in two sets, and a clipped one that's in none shares no line with another.
- A set's range is that of the year without its coupons less the year with them, as tight as a coupon's. It's complete just if all of its coupons are, and has no number just if none of them has.
- The true savings of the sets and of the clipped coupons in no set add up exactly to the family's, whatever the factors are within their ranges, even beside a dirtier swap.

**Unknowns** (`Receipt.new`, `Receipt.saved`, `Receipt.total_of`, `split`)
- A line has a figure just if its factor exists and is in the line's unit, after any conversion of miles.
- Each total, share and coupon is marked as incomplete if any of its lines is unknown, and has no number if they all are. What you'd save follows its coupons in the same way.
- The new total and a share with coupons are also marked if a clipped coupon can't be worked out for one of their lines. The new total is only complete if every clipped coupon's saving is.
- What a coupon adds is marked if that coupon can't be worked out for one of its lines. It's also marked if another clipped coupon there can't be, unless the two are alternatives, but finding that other coupon is only tested.

**People and trips** (`split`, `save_line`, `merge`)
- A person's share is an even part of each line that they share. If anyone is listed, the shares add up to the lines, at the low, the middle and the high, with coupons or without. Rounding can move that sum by one part for each person and line, and never moves an end inward.
- A trip is refused just if it looks like another, you haven't said that they differ, and its name, its route or one of its look-alikes is new. Two trips with the same factor and frequency always look alike if their distances are equal, or are in miles and km and at most half a mile apart. Others only do by their names. So converting a trip to the nearest mile or km never hides it (`rounding_hides_no_trip`).
- Merging two trips removes only the copy, and changes no third line. The trip that's left has the people, route, seats and coupons given above, and is otherwise as it was. It has a figure just if either trip had one.

**What matters most** (`ranked`, `ranked_sets`, `verdict`)
- Coupons are ranked by what they add, and sets by what they save, with the unknown ones last. The verdict goes to the top coupon or the largest set as given above, and there's none just if nothing is known to save anything.
- Something is only said to matter most outright if every coupon and set apart from it is complete, and has a range wholly below its own. A swap or a set only beats the others outright if its own saving is complete.

**Prices** (`Cost.new`)
- A total price is the sum of the prices that are known. It's complete just if every coupon in it has a price, and has no number just if none has. That it's given the clipped coupons is only tested.

**Choices** (`Household.clipped`, `set_clipped`, `save_coupon`, `joined_by`)
- No two clipped coupons are alternatives. This one is checked on every call that reads or changes coupons, and that the check always passes is only tested.
- Clipping a coupon unclips its alternatives, and changes no other coupon.
- A saved coupon's alternatives are just those that it names, and the rest of any other choice that they're in. If it's clipped they're all unclipped, and otherwise the earliest that was clipped stays so. No other coupon is changed.

**The best plan** (`best_plan`, `advise`, `Household.clip_only`)
- Its coupons all have prices, which add up to no more than the budget, and no two of them are alternatives.
- No other plan saves more, going by the true single figure of what's known, and none wins a tie with it. There's no answer just if more than 16 coupons have a price within the budget.
- Its price, saving and new total are those of the receipt on which just its coupons are clipped. Every coupon with no price is named.
- Plans are compared on the same amounts, factors and coupons as the receipt uses. That it makes no difference which coupons are clipped at the time is only tested.

**Replacing a receipt** (the one claim in site/src/app.stet)
- The step that replaces a receipt (`replace_with`) only runs after a yes, or after finding that the receipt holds none of the family's own work. Telling whether it does is only tested, and so is that a file, the sample and a blank receipt all go through that step. Undo and redo don't ask.

## What's only tested

- That truth.stet says what the rules above do. Each line's, coupon's and set's range and both totals are compared exactly with a separate plain model, on generated households (rules/model.tests). A coupon's preview is compared with the receipt.
- That whole receipts, shares and best plans are identical in miles and in km, on generated households.
- That a line's form shows and saves its number in the unit that it was given (forms/amounts.tests), and that a coupon's keeps a ratio with its pair of units (forms/ratios.tests), both on generated runs of choices. Which lines one swap may cover.
- That text left in a picker is saved as picked, or refused, in every picker of every form (forms/names.tests).
- That the single figures on the receipt, the cards, the ranking and the headlines are within the ranges beside them, on generated swaps. A discount's range is labelled as a saving, and has the other sign.
- That a figure with no "+ ?" other than the overlap, or an outright verdict, stays as it is once the unknowns are filled in, on generated households.
- No saving twice beside a swap to something dirtier. The other coupons then also save part of that swap's extra emissions, so the overlap can be a plus. A line's savings never sum to more than the gap between that line at its dirtiest and as planned.
- That the shares with coupons add up to the new total itself. The proof stops at the sum of the lines, which are each rounded to a part.
- The best plan is also compared with the plain model's, which sorts every plan. That covers which coupons are named for an incomplete saving.
- That no run of clipping, saving and deleting trips the check on choices, that clipping starts no new search, and that a plan that's out of date is neither shown nor clipped.
- Which names look alike, which trips count as unchanged, and that the form shows every look-alike and saves through `save_line`.
- Rounding parts to the kilograms and tonnes that are printed, and all else that's drawn.
- The order of equal sets, which rival the verdict names, and that it names none needlessly.
- The words for too many decimal places. The page tells those refusals from the others by Stet's own wording, so the tests would fail if that changed.
- The suggestions, the forms, undo, saving, files, two tabs at once (even if one has slept), a phone's layout, and that a form's buttons stay in view. The print layout has only been looked at.

## What's checked at run time

The limits on amounts, percentages, factors, prices and the budget are checked as a form or a file is read. So is that only miles are converted, and only to km or seat-km. Two clipped alternatives make a file or a save unreadable, and a change that led to them would panic, and not be saved. Overflow isn't proved impossible: it would panic, and never give a wrong figure. The tests try the largest figures that the forms take.

## The code

In site/src, rules/ has the arithmetic, with no vars or views, rules/proofs/ has its lemmas, and samples/ has the sample data. store.stet holds the saved household, views/ draws it, and forms/ edits it. planner.stet runs the search for the best plan in a worker. That takes about a second at worst for the sample's lines, when each of 16 coupons is on all of them.

The page uses Stet's look, data table, dialogs, tabs, toasts, tooltips, shortcuts, multi-select, file button, avatars, icons and undo. It leaves out three parts that might seem to fit:

- extra/sortable, since the order in which coupons are clipped makes no difference.
- widgets/menus, since the toolbar's few buttons fit even on a phone.
- extra/data_table for the receipt, the ranking and the best plan, which are a printed slip, a chart and a short list, each in a fixed order. The factors do use it.
