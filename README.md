# What This Parcel Costs

This page shows an online seller why a box costs what it does to ship, and how little it has to shrink to cost less. It compares three invented carriers, whose rates you can edit. It runs in the browser, with no server.

## Run it, and try a trim

The page is written in Stet, whose pages are experimental, and has been tried only in Chromium.

    stet run --watch    # serves the page, and needs Node 22.15 or later
    stet test           # runs the tests, a few of which need Chromium
    stet prove          # proves the claims
    stet release        # writes the site to site/dist

1. Run the first command, and open the address that it prints.
2. Type 20, 16 and 10.5 as the box's sides, and 5 as its weight. Leave the destination at zone 3.
3. The cheapest price is **$26.71** with Jackrabbit Express, which bills this 5 lb box as 26 lb. The page says "Take 0.5 in off the 10.5 in side and save $4.46."
4. Press **Try this trim**. Side C becomes 10, and the price falls to **$22.25** with Magpie Post. **Undo trims** takes you back.

Fill in **What's inside** to get only trims that leave room for your goods. Press **Keep this box** for each size that you stock, to compare them in **My boxes**.

## The rules

"The bill" is the lowest of the three carriers' prices. A "trim" is a cut to one side that lowers the bill, or that gets a refused parcel taken.

### What must always hold

- The order in which you type the sides, of the box or the goods, never changes a price.
- A carrier whose limits are exceeded is never named cheapest.
- Each quote equals its listed charges to the cent, with rounding done in that carrier's stated order.
- No trim or box that's offered is too small for your padded goods.
- Every cut that's offered is a whole number of your steps. No smaller such cut that holds your goods would lower the bill.
- Your choice of step never changes what a box costs.
- No box that holds your goods beats the snug box, and none of your boxes that holds them beats the one marked best.
- Trying a trim or using a box gives the price that was shown for it.
- At each whole number of your steps, the chart shows either nothing or a bill that a cut of that depth really gets, with room for your goods.
- The page never shows prices for a parcel that hasn't been in your form.
- A damaged saved box never costs you another box.

### The form and its address

- Sides and weights run from 0.01 to 999, with up to two decimals. Fractions such as "1 1/2" and eighths such as "8.125" are refused.
- The goods are optional. Their padding is on each face, wall included, and runs from 0 to 12 in. It isn't read while the goods' three sides are blank.
- There are no prices, trims or pictured box until the form has been complete once. After that, the last complete parcel stays, faded, while you retype a field.
- An example blanks the goods, sets the padding to 1 and keeps the zone that's in the form. So "Desk lamp" costs $26.87 once you've chosen zone 4. If the form has no zone, it gets zone 3.
- The address holds the form and nothing else, so someone who opens your link sees it at their own rates. The page asks for any part that a link has lost. A link with neither goods nor padding opens with no goods.

### Prices

| In this order | Magpie Post | Jackrabbit Express | Tortoise Freight |
|-|-|-|-|
| Round each side up | to ½ in | to 1 in | not at all |
| Divide the volume, for a weight | by 166 | by 139 | by 225 |
| Round up that or the actual weight, whichever is greater | to ¼ lb | to 1 lb | to ½ lb |
| Add the base, the weight charge and the fees, and then fuel on them all, rounding | each charge to the nearest cent | each charge up to the cent | only the total, up to 5 cents |

- Size fees and limits go by the carrier's rounded sides, and the weight limit by the actual weight. A size that's exactly on a line isn't over it.
- Half a cent rounds up. A carrier that rounds only its total shows its lines to the nearest cent, and lists the difference as "Rounding". Its fuel is a share of the exact charges, and not of those lines.
- Carriers that tie are all named cheapest, though a trim names only the first.
- **Edit rates** changes a carrier's card. Escape, or leaving the page, asks before unsaved changes are dropped, though a phone may reload without asking. In an English browser the editor refuses a decimal comma, which the parcel's form accepts.

### Trims

- Every cut is rounded up to the step in **Cut in steps of**, which is 0.01 in to begin with, or ¼, ½ or 1 in. Of the sides that can spare it, the cut goes on the one where it saves most, or the longer of two that save the same.
- A trim may lower the bill by changing carriers, so each carrier's own smallest trim is shown too.
- The table lists each deeper cut that lowers the bill again, up to 3 in past the first. Changing the step goes back to its first page.
- The chart's line runs on from each dot only as far as that dot's side can be cut and still leave a box that holds any goods, even if that's between two steps. It starts again at the next dot.
- When there's no trim, the page says why, and you can still change the step. It says if the goods rule out every trim, or if a finer cut would help. Otherwise it advises shrinking several sides, but only if that would work.
- A parcel that's too heavy for everyone is told how many parts to split it into. It's warned if this box would be refused even at one part's weight, which is an even share rounded up to the hundredth.
- **Undo trims** takes back a whole run of trims and changes of box. Changing the form or reloading ends it.

### Goods and boxes

- The snug box is the goods with twice the padding added to each side. A box holds the goods when the snug box fits inside it, even exactly, turned any way that's square to the walls. A box that doesn't is still priced, with a warning, and gets no trims. Without goods, a trim may leave a side as thin as 0.01 in.
- **Use this box** writes a box's sides into the form, longest first. It's offered for the snug box when someone takes that, and it's cheaper or today's box is refused or too small. A side over 999 in counts as refused.
- **Keep this box** needs only the form's three sides. The same sides in any order are one box, and a 21st is refused.
- **My boxes** run cheapest first. Ties go to the smaller volume, the shorter longest side and then the shorter middle side. Then come those that are "Too small", and last any others that are "Refused", each in that order of size. With goods given, the first usable box is marked best.

### What's saved

- Your rates, boxes and step are each saved separately in the browser, and shared by its tabs. Two tabs that save at the same instant can lose a change.
- A damaged or repeated box is left out, and the first 20 others are listed. A warning stays until you remove a box or keep one, even one that's already listed. A refused 21st doesn't end it.
- One damaged rate card sets all three aside, with a warning. A list in which no box can be read is set aside in the same way. A page that was already open goes on showing what it last read. Such rates or such a list are saved afresh only at the next real change.
- A damaged step is read as 0.01 in, with no warning. A step that can't be saved is still used until a reload.

## What's proved

These hold for every parcel and every rate card that can be entered, at each of the four cutting steps. They're about the figures that are handed to the page. Showing those figures, and saving anything in the browser, aren't proved. The files are in site/src.

### Prices

- **The order of the sides never changes a price,** whether they're the box's or the goods' (entry.stet, parcel.stet).
- **A complete form gives a parcel with the numbers that were read from it.** It's complete just when a zone is chosen and no field has a complaint. Goods that you've typed are never left out, and never change a box's price (entry.stet, pricing.stet).
- **A carrier whose limits are exceeded is never named cheapest.** A carrier has a price just when the rounded parcel is within its limits, and rounding never lets a larger one through. A refusal names exactly the limits that were passed. Those named cheapest are exactly the ones with the lowest price (measuring.stet, rates.stet).
- **Each quote equals its listed charges to the cent,** and its total follows the carrier's stated order of rounding. Each charge is what the card states, and only a line that comes to nothing is left out. The rounding line is between −1 and 5 cents, and is nothing for a carrier that rounds each charge. No price is negative (pricing.stet, against stated_price.stet).
- **The billable weight** is the greater of the actual weight and the weight "By size", rounded up as the card says. "By size" is the rounded box's volume over the divisor, up to the hundredth of a pound (measuring.stet).
- **A box that fits inside another never costs more** at the same weight and zone, and is never refused where the larger one is taken (shrinking.stet).

### Trims

These three cover both the trims that lower the bill and each carrier's own.

- **No trim leaves too little room for your padded goods.** A box holds them just when one of the six ways to turn them fits, and a box that doesn't gets no trims (goods.stet, offers.stet).
- **Every cut is a whole number of your steps.** Of the sides that can spare it, it's on the one where it saves most, or the longest of those that save the same (cut_step.stet, trimming.stet, offers.stet).
- **The first trim is the smallest that helps,** among the cuts that your step and your goods allow. There's none only when no such cut helps (trimming.stet, offers.stet).

The rest are about the bill, and leave out each carrier's own trim.

- **A trim's price, saving and carrier are right** for the box that's left when the side that it names is cut (parcel.stet, offers.stet).
- **Trying a trim gets the price that was promised,** and changes only that side's field (entry.stet, proofs/entry.stet, offers.stet).
- **Your step never changes what a box costs.** Trims that leave the same box have the same price, saving and carrier at any step (offers.stet). That the page's other prices ignore the step is tested.
- **The table has every cut that beats all the smaller ones,** as far as it reaches, among those that your step and your goods allow. Each row is deeper and cheaper than the one before. The search always ends, and never crashes (trimming.stet, offers.stet).
- **The chart's line shows only bills that you can get.** At each whole number of your steps it has either nothing, or the bill for the best cut of that depth that leaves room for your goods. Where it falls to a dot, that's the dot's bill (chart_line.stet).
- **When no trim helps, you're told to shrink the box just when that would work.** A finer step is advised if a cut in hundredths would help. Otherwise, shrinking several sides is advised if a smaller box that holds the goods would do better. A box that's already too small gets neither (no_trim.stet).
- **A parcel that's too heavy is told the fewest parts that are light enough** for some carrier. It's warned that the box is too big just when no way of sharing the weight among that many parts gets them all taken in this box (no_trim.stet).

### Boxes and rate cards

- **The snug box holds your goods, and no box that holds them costs less.** Its bill, its carriers and its difference from today's bill are right. It's offered just when someone takes it, and it's cheaper or today's box is refused or too small (goods.stet, snug.stet).
- **Every one of your boxes is listed,** with the right bill and carriers, or the right reason that it has none. Only those that hold the goods have a price, and they come first, in the order given above (ranking.stet).
- **None of your boxes that holds the goods beats the one marked best.** One is marked just when there are goods, and some carrier takes one of your boxes that holds them (ranking.stet).
- **Using a box gets the price that was shown for it,** and changes only the box's three fields (entry.stet, snug.stet, ranking.stet).
- **The list has at most 20 boxes, and none twice.** A new box is refused just when there are 20 (shelf.stet).
- **Keeping or removing a box, or changing a rate card, leaves the others alone** (shelf.stet, rates.stet). What's saved can still be lost: one damaged card sets the other cards aside, and two tabs that save at the same instant can lose a change.
- **A box that's found in a damaged list is left out only if 20 others come before it,** and every box that's listed was found there (shelf.stet). Finding them in the saved text is only tested.
- **Laying a card out for the editor loses nothing** (card_form.stet).

## What's only tested

- All that the page shows, including the receipts, rulers, box, goods, chart and wording, the snug box's printed sides, and the label that's printed for each charge. Page tests compare these with figures worked out by hand.
- That the chart's line runs as far as it may, and is drawn where its figures say, to the nearest pixel.
- That the page passes the current parcel, the step and the edited rates to the proved code, that each button tries its own trim or box, and that "Undo trims" goes back. A carrier's own trim comes from the proved search, but the page sets that up, names its side and says why there's none. The length and girth rulers judge their own margins.
- Reading numbers as people type them, and writing out money. Only a side that a trim or "Use this box" has written is proved to read back.
- The reason that's given for a trim, and which of the deeper trims is pointed out. Where no box would do better, whether the weight or the goods are given as the cause. That the goods are named when they rule out every helpful trim, which is found by running the proved search with them and without.
- That the table reaches 3 inches past the smallest trim. At each step, the whole list of trims is compared with a search that tries every cut, on extreme boxes at the standard rates and on ordinary boxes at standard and edited ones, with and without goods.
- The figures on the three standard cards, and that each step of rounding or cutting has the size that its label says.
- Editing and saving rates, also in two tabs at once, and asking before an edit is dropped.
- That damage to one saved box leaves the others readable, which is tried by overwriting stretches of its text.
- Saving the boxes, also from two tabs, with a damaged list and with full storage, and the order of size among those with no price. Each change is made to the newest saved list, though a browser has no lock to order two saves that are milliseconds apart.
- Keeping the step, also in two tabs and with damaged or full storage, and that it leaves the form, the address and "Undo trims" alone.
- That the page only ever prices a parcel that has been in the form, which is tried on drawn links, edits and reloads.
- The address, whole or cut short. It follows the form after a pause of 0.3 seconds.

## What's checked as it runs

A side, a weight, the padding and each number on a rate card are checked against their ranges when they're typed, or read from the address or from storage. A saved list of boxes is also checked for its size and for repeats. The proofs start from those checks.

## Stet's parts

The page uses Stet's look, icons, dialog and data_table. It leaves out these:

- data_table for the receipts, which are a few names and amounts above a total, with no columns to head, sort or page.
- menus and combobox, since the zone and the step are a few plain words each, which suit the browser's own select.
- tabs, since the carriers are meant to be compared side by side.
- tooltips, since the explanations are the point of the page, and stay in sight.
- toasts and extra/undo, since "Undo trims" goes back to one entry, and stays beside the old price for as long as it applies. What came of "Keep this box" stays beside that button in the same way.
