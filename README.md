# Household Carbon Receipt

A year of a family's carbon, rung up as a till receipt with a low and a high figure for every line. Planned changes are coupons. Clip some on, and the page gives the new total, what each one adds once the others have been made, and which matters most.

It runs in the browser, with no server, and keeps what you enter there. It's written in Stet, whose pages are experimental, and has only been tried in Chromium.

    stet run --watch    # serves the page (needs Node 22.15 or later)
    stet test           # runs the tests, a few of which need Chromium
    stet prove          # proves the claims
    stet release        # writes the site to site/dist

## Using it

The first visit shows a sample family. Change its receipt, or start a blank one.

- **The receipt** takes trips, fuel bills, meals and purchases. Choose a line to edit it.
- **Coupons** use less of some lines, or swap a share of them for something else. The page suggests some that suit your lines.
- **People** shows each person's share.
- **Factors** has the emission factors, which you can edit. They're rough samples of a plausible size, and aren't taken from a published table.

Changes can be undone until you reload, or another tab makes one. The receipt can be printed, or saved to a file and opened elsewhere.

## The rules

**Two changes never claim the same saving.** Each coupon takes its share of what the others have left of a line, so 50% off and 60% off is 80% off. Using less comes first, then swaps from the smallest share to the largest, and the cleaner of two equal swaps. A coupon is credited with the difference between the year without it and the year with it. What either of two coupons would have saved anyway goes to neither, and is printed once, as the overlap.

**A shared trip counts once.** Naming people only splits a line between them. A flight, a bus or a train is counted by its seats, which you enter, and the page points out a line with more people than seats. If a new trip has the name of an existing one, or its factor, distance and frequency, you have to share that one or say that this is different.

**Unknown is never zero.** A line with no factor is listed as unknown, and each total that leaves it out ends in "+ ?". A total of nothing but unknowns has no number. A swap to a deleted factor takes nothing off.

**Ranges are honest.** A total runs from every factor at its low to every factor at its high, and a saving from its worst case to its best. Ranges are rounded outward, and a single figure is the middle of its range. They cover the factors only, and take your amounts and percentages as exact.

Swaps don't chain. A heat pump's electricity is priced at the factor that its own coupon names, and a solar coupon on the electricity bill doesn't reach it.

## What's proved

These are claims in site/src/rules, and hold for every call that returns.

- The middles of what the clipped coupons each add never sum to more than the middle of what they save together, provided that none is a swap to something dirtier (`credits`).
- The new total is never below zero, and its middle is the subtotal's less the saving's (`footprint`, `Receipt.new`).
- Every line is listed once. Its low and high are its yearly amount times its factor's, and the subtotal's are their sums, whoever shares it (`Receipt.new`).
- A line has a figure just if a factor was found for it. The subtotal and the new total are marked as incomplete if any line has none, and have no number if every line has none (`Receipt.new`).
- Wherever each factor lies between its ends, the true weight of a list of amounts is inside the range that it's given, even if some are negative, as in a saving (`range_holds_the_truth`).

## What's only tested

- Finding a line's factor, which coupons apply to it and in what order, and the size of their shares. The new total is compared with a plain model on generated coupons.
- Which two years are compared to get what a coupon adds, the two ends of the new total and of each saving, and the overlap's figure.
- Swaps to something dirtier. The other coupons then also save part of that swap's extra emissions, so the overlap can be a plus.
- The totals of sections and of people, unknown savings, the ranking, the suggestions, and spotting a trip that's entered twice.
- All that's drawn and rounded, the forms, undo, saving, files, two tabs at once and a phone's layout. The print layout has only been looked at.

## The code

In site/src, rules/ has the arithmetic, with no vars or views, and samples/ has the sample data. store.stet holds the saved household, views/ draws it, and forms/ edits it.

The page uses Stet's look, data table, dialogs, tabs, toasts, tooltips, shortcuts, multi-select, file button, avatars, icons and undo. It leaves out three parts that might seem to fit:

- extra/sortable, since the order in which coupons are clipped makes no difference.
- widgets/menus, since the toolbar's few buttons fit even on a phone.
- extra/data_table for the receipt and the ranking, which are a printed slip and a chart, each in a fixed order. The factors do use it.
