# Reviews

## 2027-01-08, at b99e722

Two bugs. No quote, listed trim or kept box had a wrong price.

### Bugs, worst first

**1. With goods given, the chart shows a bill that no cut of that depth gets.**

- Input: box 61 × 9 × 6, 12 lb, zone 3 (the "Skis" example), with goods 58 × 4 × 4 and padding 1, at the standard rates. That's `?a=61&b=9&c=6&lb=12&ga=58&gb=4&gc=4&pad=1&zone=midway`. Seen at steps of 0.01 in and 1 in.
- Right answer: the chart shouldn't show $27.10 for a cut deeper than 1 in. README.md says that it "shows what deeper cuts would save", and only cuts that hold the goods count. The 61 in side can spare just 1 in. Only the 9 in side can spare more, and typing that in gives $38.70 for 2 in off, and $38.05 for 3 in off.
- What it did: the line falls to $27.10 at 1 in, and runs on at $27.10 to 3 in. A seller who reads 2 in off the chart either crushes the goods or pays $11.60 more than it shows. The table beside it is right.
- It also prices boxes that nobody takes. For `?a=108.3&b=10&c=10&lb=20&ga=106&gb=5&gc=5&pad=1&zone=nearby`, at 0.01 in, the line runs at $80.05 from 0.3 in to 3 in. Any cut past 0.3 in that holds the goods leaves the box 108.3 in long, and it's refused.

**2. If the saved step is damaged while the page is open, that step can't be chosen again.** This is minor, since it needs damaged storage.

- Input: on the first page, choose "Cut in steps of" 1 in. From another tab, run `localStorage.setItem("step", "x")`. The first tab goes to 0.01 in, as it should. There, choose 1 in again.
- Right answer: 1 in is used and kept, with "Take 1 in off the 22.2 in side". README.md says that the choice is kept, and that even one that can't be saved is used.
- What it did: at each try, the choice went straight back to 0.01 in with no message. The trim stayed at 0.2 in, and storage still held "x". Choosing a different step first cleared it.

### For the owner to decide

Each of these was seen, and may be deliberate.

- **Should a link that has lost a part show another parcel's prices?** README.md says that it "shows no price". `?a=54&b=28&c=8&lb=30` asks for the zone, but shows the desk lamp's prices below the notice. They're gray and blurred, though "$22.07", "Cheapest" and its trim can still be read.
- **Should the advice to split a parcel mention its size?** Box 120 × 10 × 10, 200 lb, with goods 118 × 8 × 8 and padding 1, is told "It's too heavy for every carrier. Try splitting it in two." At 100 lb it's still refused, for its length.
- **Is it acceptable for two saves at the same instant to lose a box?** Two tabs that were scripted to press "Keep this box" in the same millisecond lost one of the boxes in 10 tries of 10. A person could hardly do that.
- **Should one damaged box cost the whole list?** With one side of one of 20 saved boxes set to 0, all 20 are set aside, with a warning. The next "Keep this box" starts a list of one, and the page offers no way back to the other 19.
- **Should a half-edited rate card outlast a killed tab?** README.md warns that a phone may reload without asking. When the tab was crashed, the edit was gone.

An earlier ticket settled that these stay as they are, and they do: one damaged rate card sets all three aside, "1e2" is read as 100, and without goods a trim may leave a side of 0.01 in.

### What was tried

All of it was on the built site, in headless Chromium. No other browser or real phone was tried.

- 2,400 random parcels were compared with a separate model that tries every cut. They had sides up to 999 in and in any order, sizes and weights on each side of a line, goods or none, and all four steps, at the standard rates and at 11 sets typed into the editor. The prices, the receipts' sums, the cheapest, each carrier's own trim, the number of trims and their first page, the snug box and My boxes all agreed. So did trying a trim, using a kept box and undoing. The slowest parcel took under 0.1 seconds.
- The seven parcels in TICKET.md, and changing the weight while on the last page of trims.
- Odd spellings of numbers in the form, through the address and in the editor, the last also in German, French and Arabic.
- Double clicks at four window sizes, repeated Escapes in the editor, a 21st box, and Back after another tab's changes.
- Two tabs on one rate card, full storage, and damaged rates, boxes and step.

## 2027-01-08, second review, at 7b48dff

No new bug. The code hasn't changed since the review above, and both of its bugs were seen again. This one looked where that one didn't.

### For the owner to decide

Each of these was seen, and may be deliberate.

- **Should changing the zone or the weight take away "Undo trims"?** Open `?a=16&b=12&c=10&lb=2&ga=9.1&gb=6&gc=4&pad=1&zone=midway`, press "Use this box", and choose zone 4 to compare. "Undo trims" is gone, though no side was retyped, and 16 × 12 × 10 is no longer on the page or in the address. A reload does the same.
- **Should the rate editor take a decimal comma, as the parcel's form does?** In an English browser, a side of "8,5" is read as 8.5, but a rate of "5,10" is refused. The form allows it because some phones' keypads have no point, and on those a seller couldn't type cents.
- **Should a side in eighths of an inch be accepted?** "8.125" and "1 1/2" are refused, with advice to use two decimals. A seller who then rounds down can be quoted too little.
- **Should "Rows per page" be remembered?** For `?a=54&b=28&c=8&lb=30&zone=far`, choose 25. The first choice, 7, drops out of the list, and trying a trim puts the table back to 7.

### What was tried

All of it was on the built site, in headless Chromium. Phones were emulated, and no screen reader was tried.

- The explanations, against a new model that tries every cut, on 1,315 random parcels at all four steps, with goods and without. That covered the reason for a trim, which deeper one is pointed out, why there's none, the rulers' margins, the working, each line of each receipt, the cut that the picture names, and all 3,572 trims on every page of the table, with their dots on the chart. Trying the last trim and undoing it was checked too. All agreed. Two of the messages for no trim never came up: "No cut in these steps helps" and "No carrier takes this weight".
- Those parcels were priced at the standard rates, at 14 odd sets (free weight, no fees, a fee's line past its limit), and at 3 sets near the top of every range, with boxes near 999 × 250 × 250. No cent was lost, and the slowest took 0.2 seconds to draw.
- The editor: "Fill in standard rates" over mistakes and over another tab's change, Enter to save, two tabs that disagree on a rounding rule, and an editor left open in a frozen tab or behind Back while another tab saved. No change was lost without warning.
- Storage that's blocked outright, cleared from another tab, or full and then freed. Also removing a box and saving a card after storage was damaged under an open page, which kept the rest.
- Trims and steps by keyboard, a repeated Enter, editing in the middle of a number, double taps, "&", "#" and "%" through the address, and a script that's slow to arrive.
- Pictures of very long, flat and large boxes, the page and the editor at phone widths, and a carrier's panel in forced colors.
