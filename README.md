# What This Parcel Costs

A shipping calculator that shows why a box costs what it does, and how little it has to shrink to cost less. It runs in the browser, with no server. The three carriers and their rates are invented.

Type a box's sides in inches, its weight in pounds and a zone, or pick an example. The page names the cheapest carrier, draws the box against each limit and itemizes each price. **Try this trim** makes the smallest cut that lowers the bill, and a chart shows what deeper cuts would save. **Cut in steps of** rounds the cuts up to what your knife can make. Say **What's inside**, and it offers only trims and boxes that hold your goods. **Keep this box** adds a size to **My boxes**, where the ones that you stock are compared. **Edit rates** changes a carrier's card, which is kept in your browser. Escape, or leaving the page, asks before unsaved changes are dropped, though a phone may reload without asking. The page's address holds the parcel but not the rates, so someone who opens your link sees it at their own. If a link has lost a part, the page asks for that part. It shows no price, trim or pictured box until the form has been complete once, and after that your last complete parcel stays, faded, while a field is retyped.

It's written in Stet, whose pages are experimental, and has been tried only in Chromium.

    stet run --watch    # serves the page, and needs Node 22.15 or later
    stet prove          # proves the claims
    stet test           # runs the tests, a few of which need Chromium
    stet release        # writes the site to site/dist

## Open questions

- **Should an example bring its own zone?** It keeps the one in the form, if there is one. So "Desk lamp" costs $22.07 from a link with no zone, but $26.87 once zone 4 has been chosen.
- **Should saving again, with nothing changed, mend damaged rates or a list of boxes that can't be read at all?** A page that was open at the time still shows what it last read, with a warning, and saves it only at the next real change.

## What must always hold

- The order in which the sides are typed never changes a price.
- A carrier whose limits are exceeded is never named cheapest.
- Each quote equals its listed charges to the cent.
- At each whole number of your steps, the chart shows either nothing or a bill that a cut of that depth really gets, with room for your goods.
- The page never shows prices for a parcel that hasn't been in your form.
- A damaged saved box never costs you another box.

## How a price is worked out

| In this order | Magpie Post | Jackrabbit Express | Tortoise Freight |
|-|-|-|-|
| Round each side up | to ½ in | to 1 in | not at all |
| Divide the volume, for a weight | by 166 | by 139 | by 225 |
| Round up that or the actual weight, whichever is greater | to ¼ lb | to 1 lb | to ½ lb |
| Add the base, the weight charge and the fees, and then fuel on them all, rounding | each charge to the nearest cent | each charge up to the cent | only the total, up to 5 cents |

The brief left these open:

- Size fees and limits go by the carrier's rounded sides, and the weight limit by the actual weight. A size that's exactly on a line isn't over it.
- Half a cent rounds up. A carrier that rounds only its total shows its lines to the nearest cent, and lists the difference as "Rounding". Its fuel is a share of the exact charges, so it can be a cent from that share of the lines shown.
- "The bill" is the lowest of the three prices, so a trim may lower it by changing carriers. Each carrier's own smallest trim is shown too. If nobody takes a parcel, the trim is the smallest that makes it fit.
- Of two equal cuts, the one that saves more is offered, and if they save the same, the one to the longer side. Carriers that tie are all named cheapest, though a trim names only the first.
- A parcel that's too heavy for everyone is told how many parts to split it into. It's also told if this box would be refused at one part's weight, which is an even share rounded up to the hundredth.
- Sides and weights run from 0.01 to 999, in hundredths.

## Fitting the box to the goods

- **What's inside** is optional: three sides in any order, and the padding on each face, wall included, from 0 to 12 in. While all three sides are blank the padding isn't read, and a trim has no least thickness. Picking an example blanks the sides, and puts the padding back to 1.
- **The snug box** is the goods with twice the padding added to each side. A box holds the goods when the snug box fits inside it, turned any way that's square to the walls. An exact fit holds. A box that doesn't hold them is still priced, with a warning, and gets no trims.
- **Trims** are offered only if they leave a box that holds the goods. The page says when the goods rule out every helpful trim, and advises shrinking several sides only when the snug box would do better.
- **Use this box** is offered for the snug box when someone takes it, and it's cheaper or today's box is refused or too small. A side over 999 in counts as refused. Using a box, snug or kept, writes its sides longest first and changes nothing else. It counts as one of a run of trims, all of which "Undo trims" takes back.
- **Keep this box** adds the form's three sides to **My boxes**, even if the rest of the form is unfinished. The same sides in any order are one box, and a 21st is refused. The list is kept in the browser, apart from the rates, and isn't in the address.
- **A damaged saved box is left out, and the others are listed,** each once, and the first 20 if there are more. The page warns of any that's left out, even a repeat, until a box is kept or removed. Keeping one that's already listed counts, but a refused 21st doesn't. A list in which no box can be read is set aside, with a warning of its own.
- **My boxes** run cheapest first, and ties go to the smaller volume, the shorter longest side and then the shorter middle side. With goods given, the first usable one is marked best. Then come those that are "Too small", and last any others that are "Refused", each in that same order of size.
- **The address** carries the goods and the padding. A link that has neither opens with no goods, and one that has goods but has lost its padding asks for it.

## Cutting in steps

- **Cut in steps of**, beside the smallest trim, is 0.01 in, ¼ in, ½ in or 1 in. It starts at 0.01 in, and can still be changed when there's no trim.
- **Each cut is rounded up** to a whole number of steps, whatever that leaves of the side. It goes on the side where it saves most, or the longer of two that save the same, and its price, saving, carrier and reason are those of the rounded cut. That goes for the smallest trim, each carrier's own, the deeper ones with their chart, and the picture. Trims that round to the same cut are listed once, and the deeper ones reach 3 in past the first that's offered.
- **A rounded cut still has to leave a box that holds the goods.** If it would crush them, or take a whole side, the trim is the smallest whole number of steps that does help, on any side. If there's none but a finer cut would help, the page says so, and doesn't advise shrinking several sides.
- **The chart's line** runs on from each dot only as far as that dot's own side can be cut and still leave a box, one that holds any goods. That may be between two steps. There it breaks off, and it starts again at the next dot, if any.
- **The choice is kept in the browser,** for all of its tabs, and isn't in the address. If what's kept can't be read, it's 0.01 in, with no warning, until any step is chosen. A choice that can't be saved is still used until a reload. Picking an example leaves it alone. Changing it leaves the form and "Undo trims" alone, and goes back to the first page of deeper trims.
- **The step never changes what a box costs,** so the snug box and My boxes are the same at every step.

## What's proved

These hold for every parcel and every rate card that can be entered, at each of the four cutting steps. They're about the figures that are handed to the page. Showing those figures, and saving anything in the browser, aren't proved. The files are in site/src.

### Prices

- **The order of the sides never changes a price,** whether they're the box's or the goods' (entry.stet, parcel.stet).
- **A complete form gives a parcel with the numbers that were read from it.** It's complete just when a zone is chosen and no field has a complaint. Goods that you've typed are never left out, and never change a box's price (entry.stet, pricing.stet).
- **A carrier whose limits are exceeded is never named cheapest.** A carrier has a price just when the rounded parcel is within its limits, and rounding never lets a larger one through. A refusal names exactly the limits that were passed. Those named cheapest are exactly the ones with the lowest price (measuring.stet, rates.stet).
- **Each quote equals its listed charges to the cent,** and its total follows the carrier's stated order of rounding. Each charge is what the card states, and only a line that comes to nothing is left out. The rounding line is between −1 and 5 cents, and is nothing for a carrier that rounds each charge. No price is negative (pricing.stet, against stated_price.stet).
- **The billable weight** is the greater of the actual weight and the weight "By size", rounded up as the card says. "By size" is the rounded box's volume over the divisor, up to the hundredth of a pound (measuring.stet).
- **A box that fits inside another never costs more** at the same weight and zone, and is never refused where the larger one is taken (shrinking.stet).

### Trims

These three cover both the trims that lower the bill and each carrier's own.

- **No trim leaves too little room for your padded goods.** A box holds them just when one of the six ways to turn them fits, and a box that doesn't gets no trims (goods.stet, offers.stet).
- **Every cut is a whole number of your steps.** Of the sides that can spare it, it's on the one where it saves most, or the longest of those that save the same (cut_step.stet, trimming.stet, offers.stet).
- **The first trim is the smallest that helps,** among the cuts that your step and your goods allow. There's none only when no such cut helps (trimming.stet, offers.stet).

The rest are about the bill, and leave out each carrier's own trim.

- **A trim's price, saving and carrier are right** for the box that's left when the side that it names is cut (parcel.stet, offers.stet).
- **Trying a trim gets the price that was promised,** and changes only that side's field (entry.stet, proofs/entry.stet, offers.stet).
- **Your step never changes what a box costs.** Trims that leave the same box have the same price, saving and carrier at any step (offers.stet). That the page's other prices ignore the step is tested.
- **The table has every cut that beats all the smaller ones,** as far as it reaches, among those that your step and your goods allow. Each row is deeper and cheaper than the one before. The search always ends, and never crashes (trimming.stet, offers.stet).
- **The chart's line shows only bills that you can get.** At each whole number of your steps it has either nothing, or the bill for the best cut of that depth that leaves room for your goods. Where it falls to a dot, that's the dot's bill (chart_line.stet).
- **When no trim helps, you're told to shrink the box just when that would work.** A finer step is advised if a cut in hundredths would help. Otherwise, shrinking several sides is advised if a smaller box that holds the goods would do better. A box that's already too small gets neither (no_trim.stet).
- **A parcel that's too heavy is told the fewest parts that are light enough** for some carrier. It's warned that the box is too big just when no way of sharing the weight among that many parts gets them all taken in this box (no_trim.stet).

### Boxes and rate cards

- **The snug box holds your goods, and no box that holds them costs less.** Its bill, its carriers and its difference from today's bill are right. It's offered just when someone takes it, and it's cheaper or today's box is refused or too small (goods.stet, snug.stet).
- **Every one of your boxes is listed,** with the right bill and carriers, or the right reason that it has none. Only those that hold the goods have a price, and they come first, in the order given above (ranking.stet).
- **None of your boxes that holds the goods beats the one marked best.** One is marked just when there are goods, and some carrier takes one of your boxes that holds them (ranking.stet).
- **Using a box gets the price that was shown for it,** and changes only the box's three fields (entry.stet, snug.stet, ranking.stet).
- **The list has at most 20 boxes, and none twice.** A new box is refused just when there are 20 (shelf.stet).
- **Keeping or removing a box, or changing a rate card, leaves the others alone** (shelf.stet, rates.stet). What's saved can still be lost: one damaged card sets the other cards aside, and two tabs that save at the same instant can lose a change.
- **A box that's found in a damaged list is left out only if 20 others come before it,** and every box that's listed was found there (shelf.stet). Finding them in the saved text is only tested.
- **Laying a card out for the editor loses nothing** (card_form.stet).

## What's only tested

- All that the page shows, including the receipts, rulers, box, goods, chart and wording, the snug box's printed sides, and the label that's printed for each charge. Page tests compare these with figures worked out by hand.
- That the chart's line runs as far as it may, and is drawn where its figures say, to the nearest pixel.
- That the page passes the current parcel, the step and the edited rates to the proved code, that each button tries its own trim or box, and that "Undo trims" goes back. A carrier's own trim comes from the proved search, but the page sets that up, names its side and says why there's none. The length and girth rulers judge their own margins.
- Reading numbers as people type them, and writing out money. Only a side that a trim or "Use this box" has written is proved to read back.
- The reason that's given for a trim, and which of the deeper trims is pointed out. Where no box would do better, whether the weight or the goods are given as the cause. That the goods are named when they rule out every helpful trim, which is found by running the proved search with them and without.
- That the table reaches 3 inches past the smallest trim. At each step, the whole list of trims is compared with a search that tries every cut, on extreme boxes at the standard rates and on ordinary boxes at standard and edited ones, with and without goods.
- The figures on the three standard cards, and that each step of rounding or cutting has the size that its label says.
- Editing and saving rates, also in two tabs at once, and asking before an edit is dropped.
- That damage to one saved box leaves the others readable, which is tried by overwriting stretches of its text.
- Saving the boxes, also from two tabs, with a damaged list and with full storage, and the order of size among those with no price. Each change is made to the newest saved list, though a browser has no lock to order two saves that are milliseconds apart.
- Keeping the step, also in two tabs and with damaged or full storage, and that it leaves the form, the address and "Undo trims" alone.
- That the page only ever prices a parcel that has been in the form, which is tried on drawn links, edits and reloads.
- The address, whole or cut short. It follows the form after a pause of 0.3 seconds.

## What's checked as it runs

A side, a weight, the padding and each number on a rate card are checked against their ranges when they're typed, or read from the address or from storage. A saved list of boxes is also checked for its size and for repeats. The proofs start from those checks.

## Stet's parts

The page uses Stet's look, icons, dialog and data_table. It leaves out these:

- data_table for the receipts, which are a few names and amounts above a total, with no columns to head, sort or page.
- menus and combobox, since the zone and the step are a few plain words each, which suit the browser's own select.
- tabs, since the carriers are meant to be compared side by side.
- tooltips, since the explanations are the point of the page, and stay in sight.
- toasts and extra/undo, since "Undo trims" goes back to one entry, and stays beside the old price for as long as it applies. What came of "Keep this box" stays beside that button in the same way.
