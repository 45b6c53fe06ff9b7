# Food Waste Bin Sites

This web page helps the manager of an apartment complex to place its shared food waste bins. You draw the complex, and the page chooses the sites and their bins, sends each entrance to its nearest site, and charts how full each site gets. It also plans temporary bins and further pickups for busy periods, such as the kimchi season. It has no server, and saves your drawing in the browser.

## Starting it

It's written in Stet, whose pages are experimental, and needs Node 22.15 or later. Run this, and open http://127.0.0.1:8080.

    stet run --watch

`stet prove` proves the claims, `stet test` runs the tests, and `stet release` writes the site to site/dist. Some of the tests need Chromium, which is the only browser that the page has been tried in.

## An example

The first visit opens a sample complex. If you've changed it, choose **New** and then **Sample complex**.

1. **Read the first plan.** It has 6 sites with 22 bins, and the longest walk is 80 m. The Plan tab says, "All 898 households can walk to a site within 90 m, and nothing overflows in an ordinary week." Site A serves 170 households with 4 bins, which are 80% full by Sunday evening.
2. **Pin a site.** Suppose that site A's bins are already wired for power. Choose **Pin** on its card, which then says "4 wired, 0 new".
3. **Retry.** Choose **Try another layout**. Site A stays, and the other five move. There are still 22 bins, but the longest walk is now 90 m.
4. **Keep the sites.** Once the residents have agreed to a layout, turn on **Keep these sites**, so that it stays while you correct your figures.
5. **Plan the kimchi season.** Under **Busy periods**, choose **Plan the kimchi season**. Site B gets two extra bins, C needs none, and the others get one each. For the 2027 season, the page says, "Put out 6 extra bins on Sat Nov 20, until the pickup on Mon Dec 6."
6. **Make do with fewer spares.** Enter 2 for **Spare bins to borrow**. Some sites now overflow, and the page suggests pickups on Sun Nov 21 and Sun Nov 28. Choose **Book 2 pickups**, and nothing overflows.

For your own complex, choose **New** and then **Blank drawing**. Draw the buildings, entrances, footpaths, ground-floor windows and truck roads, and put a **Truck gate** where the truck comes in. Enter the households under **Entrances**, and the waste, pickup days and limits under **Settings**, whose first figures are only guesses. The plan follows every change. **Save** and **Open** use a file, **Print** gives the map and the open tab, and the ⓘ button lists the keys.

## The rules

### What must always hold

- Every entrance is counted at exactly one site, the nearest by footpath, even when another has more room. Only one that can't walk to any pin or allowed spot has no site. It's marked, and the plan is called incomplete.
- No proposed site is too close to a window or beyond the truck's reach, and none depends on the truck passing through a building.
- Each evening, a site holds everything thrown away since the truck really last came, including what has overflowed.
- Any expected overflow is shown with its day, and in a busy period with its date and amount.
- Booking the suggested pickups ends every overflow in that period, no fewer would, and none falls on a "No truck" date. The page says that pickups can't do it only when that's so.
- No period or mark changes the ordinary plan or another period's forecast.
- Turning on "Keep these sites" changes no site, bin count or forecast. While it's on, the page never trades those sites for a layout that it thinks is better.
- The same drawing gets the same plan, in whatever order it was drawn and whatever was open before, so a file opens with the plan that it was saved with. Only retries and pinning remember earlier layouts, and that's saved too.
- An entry that's refused changes nothing.

### The map and the walks

- The map is about 300 by 200 m, with spots 5 m apart, and a diagonal step counts as 7 m.
- People walk on footpaths and through entrances, and not on truck roads. They go round a square corner, unless a diagonal of four spots or more runs across it. A footpath through a building is a passage, and gets no warning.
- Sites are lettered in reading order, from the north-west, and in a tie an entrance goes to the earlier letter. The search and the warnings take entrances in reading order too.

### The truck

- Spots of truck road that touch at a side or a corner make one piece, and the truck only uses the pieces that have a gate. With no gate, it uses the piece with the most spots, and in a tie the first in reading order. The rest is cut off, so it's striped on the map, and the Plan tab warns of it.
- A gate goes on a spot of truck road, and is erased with that spot, though a click of the eraser takes the gate first. One that's off the road, in a file that was edited by hand, doesn't count.
- Road and gates under a building or its walls count as erased until the building goes. Such road is striped, but gets no warning.
- The truck comes on the morning of each pickup day, and takes everything.

### Where sites stand

- A proposed site stands on a footpath, and not in a building, a doorway or a no-bin area, or on any truck road.
- Distances from windows and from the truck are measured in a straight line, and exactly the set distance is allowed. The truck doesn't reach through a building, or between two that share a wall or a corner, but it may graze an outer wall or a corner.
- A site has the fewest bins that keep an ordinary week within the fill goal, up to "Most bins at one site".
- If an entrance can only be served by going over "Most sites", the page does that and says so.

### Layouts, retries and pins

- A layout is judged by its overflow, then by the meters over the walking goal times the households, then by its number of sites, and then by the total walk. So a better layout may have more walks over the goal. Pinning a proposed site may move the others, but never makes the layout worse by the first three measures, taken in that order.
- A retry puts being different ahead of the total walk. It's never worse in overflow or sites than the first layout, though it may be worse than the retry before it.
- A pin always stays, with its wired bins, since people will use them. It gets new or temporary bins only if it has room and breaks no rule, and one that breaks a rule is reported.
- A pin beyond the truck's reach is forecast as emptied, since a caretaker wheels its bins out. The Plan and Busy periods tabs both name it, and say that the forecast depends on that.

### Kept sites

- "Keep these sites" keeps all the sites that are showing on their spots, even if nobody uses one or there are more than "Most sites". The switch is there whenever there's a plan, and for as long as it's on. It's saved and undone with the drawing, and turning it off forgets the sites.
- While it's on, you can't retry or go back to the first layout, and advice only suggests more sites by saying to turn it off.
- A kept site that isn't pinned is still a proposal, so its bins are worked out afresh, and it takes temporary ones. Pinning or unpinning it leaves it in place. A pin elsewhere is one more site, which goes when it's unpinned.
- An unpinned kept site is left out, and not moved, while no site may be proposed on its spot. The map crosses it out, and the other sites' letters close up. The Plan tab says why, and the Busy periods tab doesn't. It comes back once its spot is allowed again or it's pinned.
- An entrance that can't walk to any kept site or pin gets a stopgap site at the nearest allowed spot, which others on those footpaths share. Reading order decides which entrance that is, and any tie. The Plan tab says that the site isn't one that you kept, and it goes when it's no longer needed.
- Every printout says that the sites are kept, and how many have since been left out or added. New pins and stopgaps both count as added.

### Busy periods

- A drawing has up to eight periods, each with its own name, figures and spares. A period's extra percentage of waste is added to the weekend's.
- At least seven days lie between two periods. A change that breaks this is refused, naming the other period, and a file that breaks it doesn't open.
- A new period lasts three days, from the first free date from today. The kimchi season starts on the third Saturday of November, or the first free date after it, and its button is there until a period has that name.
- Periods are listed by first day. The panel, the map and the printout show the chosen one, which is the earliest after a reload. The tab's badge counts every period's overflowing sites, and each other problem once, but no advice.
- Removing a period asks first, with its name and dates. Declining changes nothing, and one Undo brings a removed period back. If another tab changes it before you answer, nothing is removed, and a notice says so.
- A period's span runs from its first day to the evening before the first usual pickup after its last day. Marks never change the span, so to mark the pickup that ends it, lengthen the period.
- A date on the period's calendar has one mark at most. On "No truck", nothing is collected, and a chart shows a missed pickup if it's a usual day. An "Extra pickup" goes on a date without a usual one and empties every site, but adds nothing if that becomes a usual day.
- A mark stays with its date and its period. While it's outside the span, it's listed as not counted, and can be cleared.

### Temporary bins and further pickups

- Temporary bins, or extras, stand at the planned sites that would overflow, until the span ends. Each spare in turn goes to the site that would overflow the most, and in a tie to the earlier letter. Extras have their own limit, so they may take a site past "Most bins at one site".
- When a period overflows, one line names the sites, and each one's dates and amounts are with its chart.
- The tab gives the fewest spares, and the lowest "Most extras at one site", that would end every overflow at the sites that can take extras. It names any overflowing site that can take none, and gives no figures if only those overflow. The fields go up to 500 spares and a limit of 20, and if it takes more, the page gives the true figures and says so.
- The tab also suggests pickups, supposing that the spares as entered are shared out afresh. They're on unmarked dates in the span that have no usual pickup. Among equally few, the first is as late as it can be, then the second, and so on. If a pickup on every such date wouldn't do, it gives the first date that would still overflow.

### Entries, clicks, files and printouts

- A figure, a name or a typed date counts when you press Enter or leave its field, and the page doesn't ask if it's closed before then. A figure that's refused gets a notice with its field's name and range.
- A first day that's picked from the pop-up calendar counts at once. Typed or picked, it's one step to undo, and if it ends up refused, the period is where it was before you began.
- A click anywhere on a marker means that marker, for Erase on an entrance, and for Pin on a pinned or kept site or a left-out site's cross. The cursor's ring shows it, and a pin is refused if that very spot has no footpath. Where markers overlap, it's the top one, though Erase goes through an unpinned site, and Pin through an entrance. Other clicks, drags and the keyboard go by the spot that they're on.
- Drawings from older versions open with "Keep these sites" off if they had no switch, and with their one season as a period named "Kimchi season", with the same figures. One from before entrances were taken in reading order may get other sites once, unless they're kept.
- A printout always has the whole map, and leaves the screen's zoom as it was.

## Known limits

- On the Plan tab's printout, a chart can be out of line beside one with an overflow sentence.
- One period's printout has the tab's badge, which counts every period.
- A kept site that's left out can't be dismissed by itself.
- A click that's equally near two footpaths with Pin, or two markers with Select, can go by which was drawn first.

### The search can miss the best layout

There's one quick search, even for a large complex, and no way to search harder. It adds, moves and drops one site at a time, and then shakes up a few at a time, up to 50 times. When it misses, whatever is wrong is still shown. Here, a better layout has less overflow, less walking over the goal, or fewer sites.

| Drawings | Compared with | A better layout exists | It would avoid an overflow | Measured on |
|-|-|-|-|-|
| 3,000 small, generated ones | Every layout | 2 | 0 | This version |
| 1,000 small ones with a large pin down a lane | Every layout | 0 | 0 | This version |
| The sample, from 400 to 1,500 g in 111 steps | 2,000 shakes | 0 | 0 | An earlier version |
| The sample, with 500 mixes of waste, clearance, walking goal and limit | 2,000 shakes | 14 | 3 | An earlier version |
| The sample, with 300 mixes of fewer bins at a site, more sites and pins | 2,000 shakes | 25 | 0 | An earlier version |

search_misses.tests repeats the first two rows. The others were measured once, while the search took entrances in the order that they were drawn, and may be too low, since the longer search can miss too.

Larger drawings get fewer shakes, and more misses. On an earlier version too, 31 of 175 drawings with 60 entrances overflowed. In at least 11 of those, pinning one of the proposed sites found a layout with less overflow, which five retries didn't. In two, that layout had none, down from 34.5 kg and 3.9 kg.

The page waits for the search, except while the sites are kept. On an earlier version, a change took about 0.02 s in the sample, 0.2 s with 120 entrances, and 1.4 s with 600. Eight of the longest periods, with no truck on any date, made the first two 0.03 s and 0.3 s.

## What's proved

These hold for every drawing, whatever the search proposes. The names in brackets are the files that have the claims.

- **Each entrance goes to its nearest site** (plan, survey, walks), with ties as above, by a real route that's as long as it says. It has no site only if it can't walk to one or to an allowed spot.
- **Everything is counted once** (plan). No site is listed twice, each has the households and waste of just its own entrances, and no waste of theirs goes missing.
- **The truck uses just the roads given above** (roads, drawing), so no drive enters a building or cuts its corner. Marking a gate and erasing never leave a gate off the road.
- **Every unpinned site stands where a site may** (plan, siting, grid). Every pin stays with its wired bins, and only gets more where it may.
- **Bin counts follow the rule above** (plan, sizing), and are never below the wired ones.
- **Kept sites stay** (keeping, plan). Turning the switch on changes no site's spot, households, waste, bins or ordinary week. A spot that the drawing lists as kept has a site exactly when it's pinned or allowed. Any other site is a pin, or is joined by footpath to an entrance that can't walk to any pin or remaining kept site.
- **Forecasts are true to your figures and marks** (waste, sizing, period). Every ordinary week, from Monday to Sunday, is the same, a period's forecast covers just its span, and a period changes no other day.
- **Periods stay apart** (periods). There are never more than eight, a change is refused exactly when it would break the seven-day gap, and one period's waste and marks never affect another's forecast. Adding, changing or removing one leaves the others as they were.
- **Every overflow has a warning** (report, outlook, warnings), with the site's letter and each day and amount. In a period, a site that doesn't overflow has no such warning with its chart.
- **Other faults have warnings** (report, outlook). Both tabs name each entrance without a site, and each pin whose bins have to be taken to the truck. The Plan tab also warns of cut-off road, and names each pin that breaks a rule, each left-out site and each stopgap.
- **The all-clear is exact** (report, outlook). The Plan tab has no warnings exactly when none of those is due, no walk is over the goal, and the sites are within their limit. A period is called clear exactly when every entrance has a site and nothing overflows, and then it only warns of pins beyond the truck's reach.
- **No extra is wasted or held back** (period, outlook). Extras keep within the spares and their limit, and only go where new bins may. A site would overflow with one fewer, and one that still overflows can't take another, or else the spares have run out.
- **The advice on spares is exact** (period, advice, outlook). It's given whenever a site that can take extras overflows. Entering both figures, where the fields allow it, ends every overflow at such sites, and entering less of either doesn't.
- **The suggested pickups follow the rules above** (booking, advice, outlook, warnings). A period that overflows either has them, or rightly says that no pickups would do.
- **A pin for a marker goes on the very spot that it's given** (drawing), and no other pin changes. If that spot has no footpath, the drawing is unchanged.
- **Each range that a notice can give for a number is exactly what a drawing can hold** (figures).

No claim rules out a panic or an endless search. Indexes and arithmetic that the compiler can't prove safe are checked at run time.

## What's only tested

- **All that the page shows and does is only tested,** much of it with a real browser's pointer and keys. No claim says that the page passes your drawing to the proved functions, or draws what they return. That includes which marker a click means, which range a field uses, and that the switch keeps the sites that were showing. For drawings in which several sites overflow, the page is read back and compared with a slow, plain model.
- **Edits, Undo, Save and Open are only tested,** apart from the proofs above about gates, pins and periods. So it's only tested that they lose no pin or kept site, that an older drawing loses nothing, and which dates a new period gets.
- **The search is only tested,** except that it's proved to send each entrance to its nearest site when it compares layouts. So a poor layout would meet every claim. The tests check its scores, its limit on sites, that moving or dropping one site doesn't improve a small drawing's plan, and the rule for retries. The rule for pinning is tested on the sample, with varied figures.
- **The claims share some definitions with the code,** where one slip would change both. Those are which spots are linked and how far apart, which of two sites has the earlier letter, whether a line passes between buildings that touch, and how a letter, a day, an amount and the advice's figures are written. A diagonal of four spots or more is proved to stay linked, and a building to block every line that enters it, but not to let every other line by.
- **The model checks those definitions and some finer rules** (model.tests, booking.tests), on generated drawings of about 40 by 40 m. It checks which site gets a scarce spare, where a stopgap goes, that no site is wrongly warned about, and the date that's given when pickups can't help.
- **Some details of what's said are only tested.** Those are the reason that a warning gives, which long walks it names, and what the advice says about sites that can take no extras.
- **Some of what must always hold is only tested.** The tests check that periods don't change the ordinary plan, that keeping the sites changes no route or period's forecast, that a refused entry changes nothing, and, by shuffling, that the order of drawing doesn't matter.

## The code

It's all in site/src, with the styles in site/styles.

| Part | Files |
|-|-|
| What's drawn | grid, complex, periods, drawing, sample, and older for drawings that had one season |
| The rules | roads, figures, siting, network, walks, survey, calendar, forecast, sizing, plan, keeping, period, booking, aiming |
| What the claims are stated in | waste, warnings, proofs/ |
| The search, which only proposes | search, scoring |
| What's said about a plan | report, outlook, advice, words |
| The page's state | project, tools, stroke, selection, agenda, layouts, documents, keys |
| The views | app, and the rest |
| What the tests share | example_complexes, generated_complexes, page_steps, model |

Each other file of tests is named after the module or the subject that it checks. The spec functions and the model look like copies of the code on purpose, so keep them apart from it.

The page uses Stet's look, data table, zoomable frame, undo, tabs, menus, dialogs, toasts, tooltips, shortcuts, file button and icons. It leaves out extra/panes, since the map has a fixed shape, and the panel has to move under it on a phone. The charts and the calendar are plain HTML, since there's no part for them, and the calendar has no rows of records for a data table to sort or filter.
