# What This Parcel Costs

A shipping calculator that shows why a box costs what it does, and how little it has to shrink to cost less. It runs in the browser, with no server. The three carriers and their rates are invented.

Type a box's sides in inches, its weight in pounds and a zone, or pick an example. The page names the cheapest carrier, draws the box against each limit and itemizes each price. **Try this trim** makes the smallest cut that lowers the bill, and a chart shows what deeper cuts would save. **Edit rates** changes a carrier's card, which is kept in your browser. The page's address holds the parcel but not the rates, so someone who opens your link sees it at their own.

It's written in Stet, whose pages are experimental, and has been tried only in Chromium.

    stet run --watch    # serves the page, and needs Node 22.15 or later
    stet prove          # proves the claims
    stet test           # runs the tests, a few of which need Chromium
    stet release        # writes the site to site/dist

## How a price is worked out

| In this order | Magpie Post | Jackrabbit Express | Tortoise Freight |
|-|-|-|-|
| Round each side up | to ½ in | to 1 in | not at all |
| Divide the volume, for a weight | by 166 | by 139 | by 225 |
| Round up that or the actual weight, whichever is greater | to ¼ lb | to 1 lb | to ½ lb |
| Add the base, the weight charge and the fees, and then fuel on them all, rounding | each charge to the nearest cent | each charge up to the cent | only the total, up to 5 cents |

The brief left these open:

- Size fees and limits go by the carrier's rounded sides, and the weight limit by the actual weight. A size that's exactly on a line isn't over it.
- Half a cent rounds up. A carrier that rounds only its total shows its lines to the nearest cent, and lists the difference as "Rounding".
- "The bill" is the lowest of the three prices, so a trim may lower it by changing carriers. Each carrier's own smallest trim is shown too. If nobody takes a parcel, the trim is the smallest that makes it fit.
- Of two equal cuts, the one that saves more is offered. Carriers that tie are all named cheapest, though a trim names only the first.
- Sides and weights run from 0.01 to 999, in hundredths. The page doesn't know what's in the box, so it may offer a trim that the goods won't allow.

## What's proved

These hold for every parcel and every rate card that can be entered. The files are in site/src.

- **The order of the sides never changes a price.** Any order of the three fields is read as the same parcel (entry.stet, parcel.stet).
- **A carrier whose limits are exceeded is never named cheapest.** A carrier has a price just when the rounded parcel is within its limits, and rounding never lets a larger one through. Those named are exactly the ones with the lowest price (measuring.stet, rates.stet).
- **Each quote equals its listed charges to the cent,** and its total is what the carrier's stated order of rounding gives. No price is negative. The rounding line is between −1 and 5 cents, and is nothing for a carrier that rounds each charge (pricing.stet, against stated_price.stet).
- **The billable weight** is the first of the carrier's steps that covers both the actual weight and the size (measuring.stet).
- **A smaller box never costs more,** and is never refused where a larger one is taken (shrinking.stet).
- **The trim is the smallest.** It gets the lower price that it promises, no smaller cut to any side would lower the bill, and there's none only when no cut would (trimming.stet).

## What's only tested

- All that the page shows, including the receipts, rulers, box, chart and wording. Page tests compare these with figures worked out by hand.
- The amount on each line of a receipt, as opposed to their sum, and the weight that's shown as "By size".
- Reading numbers from text, that a trim is made to the side that it names, and the saving and reason that are given for it.
- The deeper trims and the choice between equal cuts, which are compared with a search that tries every cut.
- Editing and saving rates, also in two tabs at once, and the address.

## Stet's parts

The page uses Stet's look, icons, dialog and data_table. It leaves out these:

- data_table for the receipts, which are a few names and amounts above a total, with no columns to head, sort or page.
- tabs, since the carriers are meant to be compared side by side.
- tooltips, since the explanations are the point of the page, and stay in sight.
- toasts and extra/undo, since "Undo trims" goes back to one entry, and stays beside the old price for as long as it applies.
