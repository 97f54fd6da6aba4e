# Reviews

## 2027-01-08, at 338b9db

I read the rules, the forms and the views, and drove the page in Chromium. On 150 generated households in miles and km, the ranges of the subtotal, the new total and each coupon, and the best plan, all matched a separate model in exact fractions. I also tried the largest figures, oddly typed numbers in English and German, look-alike trips, two tabs, damaged files and saves, full storage, replacing a receipt and undoing that, and small windows. The best plan for 16 coupons on each of 60 lines took 5 s. I didn't try printing, another browser, or killing the browser.

### Bugs, worst first

In the first two, the form does show the changed value, but nothing draws the eye to it.

**1. Looking at another factor in a swap's menu puts 1 in place of its ratio.**
- Input: in the sample, edit "Fit a heat pump". Under "Swap that for", choose Heating oil, choose Grid electricity again, and save. Pressing ↓ three times and ↑ three times on that menu does the same.
- Right: the swap is as it was, so each kWh still becomes 0.28, and it saves 1,559 kg (761–2,357). Failing that, the form should ask for the ratio again.
- Seen: the ratio is saved as 1, which nobody entered, and the card says "Emits 1,012 kg more (−3,094 to 1,071)". With the coupon clipped, the new total goes from 12,517 to 15,087.
- Also: delete the factor Grid electricity, edit that coupon, and choose Solar electricity. The ratio becomes 1 again. Without the deletion, the same choice keeps 0.28.

**2. A distance in km turns into miles if a menu passes through miles.**
- Input: on a blank receipt, add the trip "Ferry", with 1000 each time. On "Measured in", press ↓ twice to reach seat-km, and save. Edit it, choose Train, and save.
- Right: "1,000 km × 1 seat" and 35 kg, as when seat-km is picked directly. A new line starts in km, and the choice was seat-km.
- Seen: "1,000 miles × 1 seat" and 56 kg.
- Also: in the sample, add the factor "Our van", per mile. Edit "Ana's commute", choose Our van, choose Petrol car again, and save. It should still be "44 km × 220" and 2,130 kg, as it was entered. It's "44 miles × 220" and 3,427 kg. Going to a factor per km by the arrows, or by typing its name, does the same if a factor per mile is on the way. README.md keeps a line in miles when it leaves a factor per mile, but this one was never entered or saved in miles. The run of choices in forms/miles.tests expects what the page does now.

**3. The receipt lists an overlap for coupons that share no line.** This one is small.
- Input: on a blank receipt, add two trips by Petrol car, of 12.3 and 3.7 miles, each 52 times. Give each a coupon of its own that swaps 33% for "Bike or e-bike", with each km becoming 0.92.
- Right: no overlap, since neither coupon could have saved any of what the other does. There's none with the same numbers in km.
- Seen: "Overlap, counted once −<1", and under it "where coupons work on the same line".

### For the owner to decide

- **A trip that's converted by hand can count twice, unasked.** "Work" (25 miles) and "Commute" (40.23 km), both by Petrol car 200 times, each read 1,770 kg, and the subtotal is 3,540. 40.23 is as near to 25 miles as the form allows, and only a multiple of 156.25 miles can be typed exactly in km. Should a near match ask?
- **A line in km that's given a factor per mile keeps its number.** "Ana's commute" goes from 44 km to 44 miles, and weighs 3,388 kg at 0.3–0.4 kg a mile, where 44 km would be 2,105. That's the ticket's complaint in reverse, though the ticket leaves such factors as they were.
- **The page doesn't give the limits of its advice.** Only README.md says that making a car isn't counted, and that swaps don't chain. So the sample's verdict goes to a new electric car with no such warning, and "Put up solar panels" saves 343 kg with or without the heat pump.
- **A save that can't be read can't be got back from the page.** The warning goes at the first change, and never says that the old receipt was set aside.
- **A file with one trip in it twice counts it twice,** and the receipt doesn't point that out.
- **A number that's out of range gets only "This isn't valid."** That's so of an amount of 0 or 1,000,000.01, 100 seats, and 2,001 times a year, though household.stet has words for each limit.

## 2027-01-08, second review, at c0c1dd0

I drove the release build in Chromium, and looked where the review above didn't: the fields that pick names, the words around each figure, and printing. These all held up: making and joining choices, sharing a trip across miles and km, undo with a form open, sorting and searching the factors, odd names, reopening forms in eight locales, Back after another tab's change, going offline, plain HTTP, and blocked storage. With 1,000 lines and 40 coupons, clipping took 1.2 s, and twelve quick changes of budget took about as long as one. Killing the browser lost a change that was half a second old, as README.md warns, and kept one that was 7 s old. I didn't try another browser, a screen reader, or the browser's own print dialog.

### Bugs, worst first

**1. A name that's typed in full but not picked is dropped, with no warning.**
- Input: in the sample, add a purchase of one New laptop. Under "Who shares it", type Ben, press Tab, and save. Clicking Save straight after typing does the same.
- Right: the laptop is Ben's, since the form reads "Who shares it: Ben" as it's saved. Failing that, the form should ask, or clear the name when the field is left.
- Seen: it's saved as everyone's, so Ben's share gets a quarter of its 290 kg.
- Also: edit "Insulate the attic", type "Fit a heat pump" under "Its alternatives", press Tab, and save. No choice is made, so clipping the heat pump counts both. "School run", typed under a coupon's "Lines it changes", is dropped in the same way.

**2. Beside "Emits … more", the range has the opposite sign to the figure.**
- Input: in the sample, add a coupon that swaps 25% of "Other dinners" for "Beef or lamb meal".
- Right: "Emits 1,268 kg more (313–2,223)", or words that say that the range is of a saving. README.md says that a single figure is the middle of its range.
- Seen: "Emits 1,268 kg more (−2,223 to −313)", in the form, on the card and in the ranking. Only the receipt labels that range "saves".
- It misleads most when the range spans zero. Swapping all of "Heating and hot water" for Grid electricity reads "Emits 1,012 kg more (−3,094 to 1,071)". That seems to say at worst 1,071 kg more, where the worst is 3,094 kg more. forms/coupon_form.tests, views/coupons.tests and views/league.tests expect what the page does now.

**3. Picking a wrong line and taking it off again puts 1 in place of a swap's ratio.** This is another way into the first bug of the review above, and never touches the factor's menu.
- Input: in the sample, edit "Fit a heat pump". Under "Lines it changes", pick "School run", remove it with Backspace, and save.
- Right: the coupon is as it was, with a ratio of 0.28, and saves 1,559 kg.
- Seen: the ratio is saved as 1, and the card says "Emits 1,012 kg more".

**4. The overlap never gets a "+ ?".** This one is small.
- Input: in the sample, add "School run" to the lines of "Work from home twice a week". The overlap is −742. Then edit "School run", and take its factor away.
- Right: "−600 + ?", since it now leaves out a line that both coupons work on. README.md says that a figure with no "+ ?" stays as it is once the unknowns are filled in.
- Seen: "Overlap, counted once −600", though both coupons and their set end in "+ ?".

### For the owner to decide

- **Removing a person gives their own lines to everyone else.** Without Ana, "Ana's commute" reads "Everyone, counted once", and Ben's share goes from 3.8 t to 5.7 t. The page says only "Removed Ana.", and README.md doesn't give the rule.
- **Lines with one name can't be told apart in a coupon's form.** A line with no name takes its factor's, so two unnamed car trips are both offered as just "Petrol car".
- **The first click on "Clip this plan" does nothing if a budget has just been typed,** and the page doesn't say so. That's so even if the plan stays the same, as from 26,500 to 12,000 in the sample.
- **A file that's edited by hand can change the figures unnoticed.** A misspelt `times_a_year` is read as once a year. With `"seats": 3` on "Ana's commute", the receipt counts it three times, while its form shows it once.
- **The sample prints with a blank third page,** as a PDF on Letter paper. The rest of the print is right, also from a phone's width.
