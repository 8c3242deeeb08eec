# What This Parcel Costs

A shipping calculator that shows why a box costs what it does, and how little it has to shrink to cost less. It runs in the browser, with no server. The three carriers and their rates are invented.

Type a box's sides in inches, its weight in pounds and a zone, or pick an example. The page names the cheapest carrier, draws the box against each limit and itemizes each price. **Try this trim** makes the smallest cut that lowers the bill, and a chart shows what deeper cuts would save. **Cut in steps of** rounds the cuts up to what your knife can make. Say **What's inside**, and it offers only trims and boxes that hold your goods. **Keep this box** adds a size to **My boxes**, where the ones that you stock are compared. **Edit rates** changes a carrier's card, which is kept in your browser. Escape, or leaving the page, asks before unsaved changes are dropped, though a phone may reload without asking. The page's address holds the parcel but not the rates, so someone who opens your link sees it at their own. If a link has lost a part, the page asks for that part and shows no price.

It's written in Stet, whose pages are experimental, and has been tried only in Chromium.

    stet run --watch    # serves the page, and needs Node 22.15 or later
    stet prove          # proves the claims
    stet test           # runs the tests, a few of which need Chromium
    stet release        # writes the site to site/dist

## How a price is worked out

| In this order | Magpie Post | Jackrabbit Express | Tortoise Freight |
|-|-|-|-|
| Round each side up | to ½ in | to 1 in | not at all |
| Divide the volume, for a weight | by 166 | by 139 | by 225 |
| Round up that or the actual weight, whichever is greater | to ¼ lb | to 1 lb | to ½ lb |
| Add the base, the weight charge and the fees, and then fuel on them all, rounding | each charge to the nearest cent | each charge up to the cent | only the total, up to 5 cents |

The brief left these open:

- Size fees and limits go by the carrier's rounded sides, and the weight limit by the actual weight. A size that's exactly on a line isn't over it.
- Half a cent rounds up. A carrier that rounds only its total shows its lines to the nearest cent, and lists the difference as "Rounding". Its fuel is a share of the exact charges, so it can be a cent from that share of the lines shown.
- "The bill" is the lowest of the three prices, so a trim may lower it by changing carriers. Each carrier's own smallest trim is shown too. If nobody takes a parcel, the trim is the smallest that makes it fit.
- Of two equal cuts, the one that saves more is offered, and if they save the same, the one to the longer side. Carriers that tie are all named cheapest, though a trim names only the first.
- Sides and weights run from 0.01 to 999, in hundredths.

## Fitting the box to the goods

- **What's inside** is optional: three sides in any order, and the padding on each face, wall included, from 0 to 12 in. While all three sides are blank the padding isn't read, and a trim has no least thickness. Picking an example blanks the sides, and puts the padding back to 1.
- **The snug box** is the goods with twice the padding added to each side. A box holds the goods when the snug box fits inside it, turned any way that's square to the walls. An exact fit holds. A box that doesn't hold them is still priced, with a warning, and gets no trims.
- **Trims** are offered only if they leave a box that holds the goods, and the chart's line stops at the deepest cut that does. The page says when the goods rule out every helpful trim, and advises shrinking several sides only when the snug box would do better.
- **Use this box** is offered for the snug box when someone takes it, and it's cheaper or today's box is refused or too small. A side over 999 in counts as refused. Using a box, snug or kept, writes its sides longest first and changes nothing else. It counts as one of a run of trims, all of which "Undo trims" takes back.
- **Keep this box** adds the form's three sides to **My boxes**, even if the rest of the form is unfinished. The same sides in any order are one box, and a 21st is refused. The list is kept in the browser, apart from the rates, and isn't in the address. A damaged list is set aside with a warning.
- **My boxes** run cheapest first, and ties go to the smaller volume, the shorter longest side and then the shorter middle side. With goods given, the first usable one is marked best. Then come those that are "Too small", and last any others that are "Refused", each in that same order of size.
- **The address** carries the goods and the padding. A link that has neither opens with no goods, and one that has goods but has lost its padding asks for it.

## Cutting in steps

- **Cut in steps of**, beside the smallest trim, is 0.01 in, ¼ in, ½ in or 1 in. It starts at 0.01 in, and can still be changed when there's no trim.
- **Each cut is rounded up** to a whole number of steps, whatever that leaves of the side. It goes on the side where it saves most, or the longer of two that save the same, and its price, saving, carrier and reason are those of the rounded cut. That goes for the smallest trim, each carrier's own, the deeper ones with their chart, and the picture. Trims that round to the same cut are listed once, and the deeper ones reach 3 in past the first that's offered.
- **A rounded cut still has to leave a box that holds the goods.** If it would crush them, or take a whole side, the trim is the smallest whole number of steps that does help, on any side. If there's none but a finer cut would help, the page says so, and doesn't advise shrinking several sides. The chart's line still ends where the goods leave no more room, which may be between two steps.
- **The choice is kept in the browser,** for all of its tabs, and isn't in the address. If what's kept can't be read, it's 0.01 in, with no warning. A choice that can't be saved is still used until a reload. Picking an example leaves it alone. Changing it leaves the form and "Undo trims" alone, and goes back to the first page of deeper trims.
- **The step never changes what a box costs,** so the snug box and My boxes are the same at every step.

## What's proved

These hold for every parcel and every rate card that can be entered, at each of the four steps. They're about the figures that are handed to the page, and stop short of drawing them. The files are in site/src.

- **The order of the sides never changes a price.** Any order of the box's three fields, or of the goods', is read as the same parcel. There's a parcel just when a zone is chosen and no field has a complaint, and it has the numbers that were read from the fields. It has no goods only if all three of their sides are blank, and goods never change a box's price (entry.stet, parcel.stet, pricing.stet).
- **A carrier whose limits are exceeded is never named cheapest.** A carrier has a price just when the rounded parcel is within its limits, and rounding never lets a larger one through. Length, girth and weight each count as a reason for refusal just when that limit is passed. Those named cheapest are exactly the ones with the lowest price (measuring.stet, rates.stet).
- **Each quote equals its listed charges to the cent,** and its total is what the carrier's stated order of rounding gives. The base, the weight charge, each fee and the fuel have the amount that the card states for that name, and only a line that comes to nothing is left out. The rounding line is between −1 and 5 cents, and is nothing for a carrier that rounds each charge. No price is negative (pricing.stet, against stated_price.stet).
- **The billable weight** is the first of the carrier's steps that covers both the actual weight and the size. The weight "By size" is the rounded box's volume over the divisor, up to the hundredth of a pound (measuring.stet).
- **A box that fits inside another never costs more** at the same weight and zone, and is never refused where the larger one is taken (shrinking.stet).
- **No trim or box that's offered is too small for the padded goods.** That covers the smallest trim, the deeper ones, each carrier's own, the snug box and each kept box that has a price. A box is said to hold the goods just when one of the six ways to turn them fits, and one that doesn't gets no trims (goods.stet, offers.stet, snug.stet, ranking.stet).
- **Every cut that's offered is a whole number of your steps,** and is on the side where it saves most, or the longest of those that save the same. That covers the smallest trim, the deeper ones and each carrier's own, among the sides that the goods can spare (cut_step.stet, trimming.stet, offers.stet).
- **Your step never changes what a box costs.** No price is worked out from the step, and offers at two steps that leave the same box have the same price, saving and carrier (offers.stet).
- **The trim is the smallest.** Here and for the deeper trims, only cuts that are a whole number of your steps and still hold the goods count. No smaller cut to any side would lower the bill, no equal cut would lower it further, and there's none only when no cut would help (trimming.stet, offers.stet).
- **Every trim that's offered is true,** the deeper ones too. It cuts the side that it names and changes nothing else. Its price is the bill for that box, its carrier takes the box at that price, and its saving is the fall from today's bill (parcel.stet, offers.stet).
- **No deeper trim is left out.** Each is deeper and cheaper than the one before. Any cut that lowers the bill, up to 3 inches past the smallest, is matched by an offer that's no deeper and no dearer. The search always ends, and never panics (trimming.stet, offers.stet).
- **Trying a trim gets the price that was promised.** It rewrites one side's field, and the form then reads as the very parcel that was priced (entry.stet, proofs/entry.stet, offers.stet).
- **When no trim helps, the advice can be followed.** A seller is told to shrink more sides just when some smaller box that holds the goods would do better, unless today's box is too small already or a finer step is advised. That's advised just when no whole number of your steps would help, and a cut in hundredths would. A parcel that's called too heavy is told the fewest parts that would be within a carrier's weight limit, whatever their size (no_trim.stet).
- **No box that holds the goods beats the snug box.** Its bill, its carriers and its difference from today's bill are true, and it's offered just when someone takes it, and it's cheaper or today's box is refused or too small (goods.stet, snug.stet).
- **None of your boxes that holds the goods beats the one marked best,** and one is marked just when there are goods and some box is usable. Every kept box is listed, with its true bill and carriers or the true reason that it has none. Those with a price come first, in the stated order (ranking.stet).
- **Using a box gets the price that was shown for it,** and changes only the box's three fields (entry.stet, snug.stet, ranking.stet).
- **The list has at most 20 boxes, and none twice.** A new box is refused just when there are 20, and keeping or removing one leaves the others (shelf.stet).
- **Changing one carrier's card leaves the others alone** (rates.stet). A card that's laid out for the editor turns back into the same card (card_form.stet).

## What's only tested

- All that the page shows, including the receipts, rulers, box, goods, chart and wording, the snug box's printed sides, and the label that's printed for each charge. Page tests compare these with figures worked out by hand.
- That the page passes the current parcel, the step and the edited rates to the proved code, and that each button tries its own trim or box. A carrier's own trim comes from the proved search, but the page sets that up and names its side. The length and girth rulers judge their own margins.
- Reading numbers as people type them, and writing out money. Only a side that a trim or "Use this box" has written is proved to read back.
- The reason that's given for a trim, and which of the deeper trims is pointed out. Where no box would do better, whether the weight or the goods are given as the cause. That the goods are named when they rule out every helpful trim, which is found by running the proved search with them and without.
- The reach of 3 inches. At each step, the whole list of trims is compared with a search that tries every cut, on extreme boxes at the standard rates and on ordinary boxes at standard and edited ones, with and without goods.
- The figures on the three standard cards, and that each step of rounding or cutting has the size that its label says.
- Editing and saving rates, also in two tabs at once, and asking before an edit is dropped.
- Saving the boxes, also from two tabs, with a damaged list and with full storage, and the order of size among those with no price. Each change is made to the newest saved list, though a browser has no lock to order two saves that are milliseconds apart.
- Keeping the step, also in two tabs and with damaged or full storage, and that it leaves the form, the address and "Undo trims" alone.
- The address, whole or cut short. It follows the form after a pause of 0.3 seconds.

## What's checked as it runs

A side, a weight, the padding and each number on a rate card are checked against their ranges when they're typed, or read from the address or from storage. A saved list of boxes is also checked for its size and for repeats. The proofs start from those checks.

## Stet's parts

The page uses Stet's look, icons, dialog and data_table. It leaves out these:

- data_table for the receipts, which are a few names and amounts above a total, with no columns to head, sort or page.
- menus and combobox, since the zone and the step are a few plain words each, which suit the browser's own select.
- tabs, since the carriers are meant to be compared side by side.
- tooltips, since the explanations are the point of the page, and stay in sight.
- toasts and extra/undo, since "Undo trims" goes back to one entry, and stays beside the old price for as long as it applies. What came of "Keep this box" stays beside that button in the same way.
