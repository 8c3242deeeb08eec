# What This Parcel Costs

This page shows an online seller why a box costs what it does to ship, and how little it has to shrink to cost less. It compares three invented carriers, whose rates you can edit. It runs in the browser, with no server.

## Run it, and try a trim

The page is written in Stet, whose pages are experimental, and has been tried only in Chromium.

    stet run --watch    # serves the page, and needs Node 22.15 or later
    stet test           # runs the tests, a few of which need Chromium
    stet prove          # proves the claims
    stet release        # writes the site to site/dist

1. Run the first command, and open the address that it prints.
2. Type 20, 16 and 10.5 as the box's sides, and 5 as its weight. Leave the destination at zone 3.
3. The cheapest price is **$26.71** with Jackrabbit Express, which bills this 5 lb box as 26 lb. The page says "Take 0.5 in off the 10.5 in side and save $4.46."
4. Press **Try this trim**. Side C becomes 10, and the price falls to **$22.25** with Magpie Post. **Undo trims** takes you back.

Fill in **What's inside** to get only trims that leave room for your goods. Press **Keep this box** for each size that you stock, to compare them in **My boxes**.

## The rules

"The bill" is the lowest of the three carriers' prices. A "trim" is a cut to one side that lowers the bill, or that gets a refused parcel taken.

### What must always hold

- The order in which you type the sides, of the box or the goods, never changes a price.
- A carrier whose limits are exceeded is never named cheapest.
- Each quote equals its listed charges to the cent, with rounding done in that carrier's stated order.
- No trim or box that's offered is too small for your padded goods.
- Every cut that's offered is a whole number of your steps. No smaller such cut that holds your goods would lower the bill.
- Your choice of step never changes what a box costs.
- No box that holds your goods beats the snug box, and none of your boxes that holds them beats the one marked best.
- Trying a trim or using a box gives the price that was shown for it.
- At each whole number of your steps, the chart shows either nothing or a bill that a cut of that depth really gets, with room for your goods.
- The page never shows prices for a parcel that hasn't been in your form.
- A damaged saved box never costs you another box.

### The form and its address

- Sides and weights run from 0.01 to 999, with up to two decimals. Fractions such as "1 1/2" and eighths such as "8.125" are refused.
- The goods are optional. Their padding is on each face, wall included, and runs from 0 to 12 in. It isn't read while the goods' three sides are blank.
- There are no prices, trims or pictured box until the form has been complete once. After that, the last complete parcel stays, faded, while you retype a field.
- An example blanks the goods, sets the padding to 1 and keeps the zone that's in the form. So "Desk lamp" costs $26.87 once you've chosen zone 4. If the form has no zone, it gets zone 3.
- The address holds the form and nothing else, so someone who opens your link sees it at their own rates. The page asks for any part that a link has lost. A link with neither goods nor padding opens with no goods.

### Prices

| In this order | Magpie Post | Jackrabbit Express | Tortoise Freight |
|-|-|-|-|
| Round each side up | to ½ in | to 1 in | not at all |
| Divide the volume, for a weight | by 166 | by 139 | by 225 |
| Round up that or the actual weight, whichever is greater | to ¼ lb | to 1 lb | to ½ lb |
| Add the base, the weight charge and the fees, and then fuel on them all, rounding | each charge to the nearest cent | each charge up to the cent | only the total, up to 5 cents |

- Size fees and limits go by the carrier's rounded sides, and the weight limit by the actual weight. A size that's exactly on a line isn't over it.
- Half a cent rounds up. A carrier that rounds only its total shows its lines to the nearest cent, and lists the difference as "Rounding". Its fuel is a share of the exact charges, and not of those lines.
- Carriers that tie are all named cheapest, though a trim names only the first.
- **Edit rates** changes a carrier's card. Escape, or leaving the page, asks before unsaved changes are dropped, though a phone may reload without asking. In an English browser the editor refuses a decimal comma, which the parcel's form accepts.

### Trims

- Every cut is rounded up to the step in **Cut in steps of**, which is 0.01 in to begin with, or ¼, ½ or 1 in. Of the sides that can spare it, the cut goes on the one where it saves most, or the longer of two that save the same.
- A trim may lower the bill by changing carriers, so each carrier's own smallest trim is shown too.
- The table lists each deeper cut that lowers the bill again, up to 3 in past the first. Changing the step goes back to its first page.
- The chart's line runs on from each dot only as far as that dot's side can be cut and still leave a box that holds any goods, even if that's between two steps. It starts again at the next dot.
- When there's no trim, the page says why, and you can still change the step. It says if the goods rule out every trim, or if a finer cut would help. Otherwise it advises shrinking several sides, but only if that would work.
- A parcel that's too heavy for everyone is told how many parts to split it into. It's warned if this box would be refused even at one part's weight, which is an even share rounded up to the hundredth.
- **Undo trims** takes back a whole run of trims and changes of box. Changing the form or reloading ends it.

### Goods and boxes

- The snug box is the goods with twice the padding added to each side. A box holds the goods when the snug box fits inside it, even exactly, turned any way that's square to the walls. A box that doesn't is still priced, with a warning, and gets no trims. Without goods, a trim may leave a side as thin as 0.01 in.
- **Use this box** writes a box's sides into the form, longest first. It's offered for the snug box when someone takes that, and it's cheaper or today's box is refused or too small. A side over 999 in counts as refused.
- **Keep this box** needs only the form's three sides. The same sides in any order are one box, and a 21st is refused.
- **My boxes** run cheapest first. Ties go to the smaller volume, the shorter longest side and then the shorter middle side. Then come those that are "Too small", and last any others that are "Refused", each in that order of size. With goods given, the first usable box is marked best.

### What's saved

- Your rates, boxes and step are each saved separately in the browser, and shared by its tabs. Two tabs that save at the same instant can lose a change.
- A damaged or repeated box is left out, and the first 20 others are listed. A warning stays until you remove a box or keep one, even one that's already listed. A refused 21st doesn't end it.
- One damaged rate card sets all three aside, with a warning. A list in which no box can be read is set aside in the same way. A page that was already open goes on showing what it last read. Such rates or such a list are saved afresh only at the next real change.
- A damaged step is read as 0.01 in, with no warning. A step that can't be saved is still used until a reload.

## What's proved

These hold for every parcel and rate card that can be entered, at every step. Those numbers are checked against their ranges as they're typed or loaded, and the proofs start from there. They end at the figures that are handed to the page. The files are in site/src.

- **The order of the sides never changes a price,** and neither do the goods. A form with no complaint gives a parcel with the numbers that were read from it (entry.stet, parcel.stet, pricing.stet).
- **A carrier has a price just when the rounded parcel is within its limits.** A refusal names the limits that were passed, and those named cheapest are the ones with the lowest price (measuring.stet, rates.stet).
- **Each quote equals its listed charges.** The billable weight, each charge and the rounding are what the card states, and no price is negative (measuring.stet, pricing.stet, stated_price.stet).
- **A box that fits inside another never costs more,** and is never refused where the larger one is taken (shrinking.stet).
- **The first trim is the smallest cut that helps,** among those that your step and your goods allow, and it's on the best side. There's none only when no such cut helps. That goes for each carrier's own trim too (trimming.stet, goods.stet, own_trim.stet).
- **Each trim of the bill has the right price, saving and carrier,** whatever step found it. The table leaves out no better cut within its reach, and the search always ends (offers.stet, trimming.stet).
- **Trying a trim or using a box gets its price,** and changes only the sides concerned (entry.stet, offers.stet, snug.stet, ranking.stet).
- **The chart's line shows only bills that you can get,** at each whole number of your steps (chart_line.stet).
- **When the bill has no trim, you're advised of a finer step or a smaller box only if that would work.** If you're advised of neither, no box that holds the goods does better, unless yours is already too small (no_trim.stet).
- **A parcel that's too heavy is told the fewest parts that are light enough.** It's warned just when no such split would be taken in this box (splitting.stet).
- **No box that holds your goods beats the snug box.** Its bill and saving are right, and it's offered just when the rules say (goods.stet, snug.stet).
- **All of your boxes are listed, with the right bill or the right reason for none.** Those with a price come first and in order, and none beats the one marked best (ranking.stet).
- **The list has at most 20 boxes, and none twice.** A box that's found in a damaged list is left out only if 20 others come before it (shelf.stet).
- **Changing one box or rate card leaves the others alone,** and opening a card in the editor loses nothing (shelf.stet, rates.stet, card_form.stet).

## What's only tested

- All that the page shows and draws is tested against figures worked out by hand. So are its buttons, "Undo trims", the rate editor and the address.
- Tests check that the page gives the proved code your parcel, step and rates, that no other price follows the step, and that it never prices a parcel that hasn't been in the form.
- Reading numbers as people type them, writing out money, the three standard cards and the sizes of the steps are tested.
- So are the reason that's given for a trim, which deeper trim is pointed out, when the goods are named for ruling out every trim, and whether you're told that you pay for actual weight.
- How far the table and the chart's line reach is tested, as is the order of size among boxes with no price. The whole list of trims is compared with a slow search that tries every cut.
- Saving is tested with two tabs, and with damaged or full storage. That includes finding the boxes in a damaged list.

## Stet's parts

The page uses Stet's look, icons, dialog and data_table. It leaves out these:

- The receipts don't use data_table, since they have no columns to head, sort or page.
- The zone and the step don't use menus or combobox, since a few plain words suit the browser's own select.
- There are no tabs, since the carriers are compared side by side, and no tooltips, since the explanations should stay in sight.
- There are no toasts and no extra/undo, since "Undo trims" and what came of "Keep this box" stay in place for as long as they apply.
