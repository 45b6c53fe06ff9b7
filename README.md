# Food Waste Bin Sites

A web page that places shared food waste bins around an apartment complex. You draw the complex, and it chooses the sites and their bins, sends each entrance to its nearest site, and charts how full each one gets. It has no server, and keeps your drawing in the browser.

It's written in Stet, whose pages are experimental. It has only been tried in Chromium.

    stet run --watch    # serves it at http://127.0.0.1:8080, and needs Node 22.15 or later
    stet prove          # proves the claims
    stet test           # runs the tests, some of them in Chromium
    stet release        # writes the site to site/dist

## What the owner has decided

- **The truck comes in at a gate,** and only uses the road that's joined to one.
- **A pin beyond the truck's reach is forecast as emptied,** since a caretaker wheels its bins out. The Plan tab and the Busy periods tab both name it, and say that the forecast depends on that.
- **There's one quick search,** and no "search harder" button. That's enough even for a large complex. It needn't always find the best layout, and how often it misses is given below.
- **A retry is never worse in overflow or sites than the first layout,** though it may be worse than the retry before it.
- **Layouts are compared by the meters over the walking goal, times the households,** and not by the number of long walks. So a better layout may have more of those.
- **A kept site that breaks a rule is left out,** and the letters close up. It's the Plan tab that warns of it, and not Busy periods.
- **A footpath through a building is a passage,** with no warning.
- **Temporary bins may take a site past "Most bins at one site",** since they have a limit of their own.
- **The ranges stay at 500 spares and 20 extras at one site.** If a period takes more, the page gives the true figures, and says that they're more than it allows.
- **A printout always has the whole map,** and leaves the screen's zoom as it was.
- **The page doesn't ask before it's closed in the middle of an entry.** A figure, a name or a typed date counts once you press Enter or leave its field.

## Using it

1. Start from the sample, or choose **New**. Draw the buildings, entrances, footpaths, ground-floor windows and truck roads, and mark a **Truck gate** where the truck comes in. The plan follows every change.
2. Enter the households under **Entrances**, and the waste, pickup days and limits under **Settings**. The figures that it starts with are guesses, so put in your own.
3. **Pin** the bins that are already wired for power, and **Try another layout** around them.
4. Once the residents have agreed to a layout, turn on **Keep these sites**, and it stays while you correct your figures.
5. Under **Busy periods**, plan the kimchi season or add a holiday, and mark on its calendar when the truck stays away or comes extra. See where temporary bins should go, what would still overflow, and how many spares or which further pickups would end that.

**Save** and **Open** keep a drawing in a file, and **Print** gives the map and the open tab. The ⓘ button lists the keys.

## The rules that it keeps

- Every entrance is counted at exactly one site, the nearest by footpath, even when another has more room.
- No proposed site is too close to a window, or beyond the truck's reach. None depends on the truck passing through a building.
- Any expected overflow is shown with its day, and in a busy period with its date and amount.
- Each evening holds everything thrown away since the truck really last came.
- Booking the suggested pickups ends every overflow in that period, no fewer would, and none falls on a "No truck" date. The page says that pickups can't do it only when that's so.
- No period or mark changes the ordinary plan or another period's forecast, and an older drawing gets the same forecasts as before.
- Turning on "Keep these sites" changes no site, bin count or forecast. While it's on, the page never trades them for a layout that it thinks is better. With it off, the sample gets the plans that it got before there was a switch.
- The same drawing gets the same plan, in whatever order it was drawn, and whatever was open before. So a file opens with the plan that it was saved with. Only retries and pinning remember earlier layouts, on purpose, and that's saved too.
- An entry that's refused changes nothing.

The brief leaves some things open, and this is how they're settled.

- **An entrance with no footpath to any allowed spot or pin** can't be counted anywhere. It's marked, and the plan is called incomplete. If one can be served by going over the limit on sites, the page does that and says so.
- **A pin that breaks a rule** stays, since its bins exist and people will use them. It's reported, and gets no new or temporary bins.
- **In a tie,** an entrance goes to the site with the earlier letter.
- **Entrances are taken in reading order,** by the search and in every warning. A drawing from a version that took them as they were drawn may get other sites once, unless they're kept.
- **The map** is about 300 by 200 m, with spots 5 m apart, and a diagonal step counts as 7 m. People walk on footpaths and through entrances, and not on truck roads. They go round a square corner, unless a diagonal of four spots or more runs across it.
- **Windows and the truck** are measured in a straight line, and exactly the set distance is allowed. The truck doesn't reach through a building, or between two that share a wall or a corner. It may graze an outer wall or a corner.
- **Spots of truck road that touch** at a side or a corner make one piece, and only the pieces with a gate count for the truck's reach. With no gate at all, only the piece with the most spots counts, and in a tie the one that starts first in reading order. The rest is cut off: it's marked on the map, the Plan tab warns of it, and no site stands on it.
- **Road under a building,** its walls included, counts as erased, and so does a gate there. Both stay in the drawing, and count again when the building goes. Such road is striped on the map, but the warning is only for road that's cut off outside buildings.
- **A gate** is on a spot of truck road, and goes when that spot does. A click of the eraser takes the gate first. One that's off the road, in a file that was edited by hand, isn't counted.
- **A site stands on a footpath,** and not in a building, a doorway, a truck road or a no-bin area.
- **The truck comes in the morning** and takes everything, even what has overflowed. It only misses a pickup day that's marked "No truck". The weekend's and a period's extra percentages are added together.
- **A layout is judged** by its overflow, then by the meters over the walking goal times the households, then by its number of sites, and then by the total walk. A retry puts being different ahead of the total walk.
- **Pinning a proposed site** never makes the layout worse by the first three of those, taken in that order. The other sites may still move, and one more walk may go over the goal while others get shorter.
- **A click anywhere on a marker** means that marker, for Erase on an entrance, and for Pin on a pinned or kept site or a left-out site's cross. The cursor's ring shows it, and a pin is refused if that very spot has no footpath. Where markers overlap, it's the top one, though Erase goes through an unpinned site, and Pin through an entrance. Other clicks, drags and the keyboard go by the spot that they're on.
- **A figure that's refused** gets a notice with its field's name and range.

### Kept sites

- **"Keep these sites" keeps all the sites that are showing,** pinned or not, on their spots, even if nobody uses one or there are more than "Most sites". It's saved and undone with the drawing, is off in older ones, and is noted on every printout, with how many sites have since been left out or added.
- **Unpinned ones are still proposals.** Their bins are worked out afresh, and they take temporary extras. Pinning or unpinning one leaves it in place. A pin elsewhere is one more site, and goes when it's unpinned.
- **The rules on where a site stands outrank the switch.** If an edit puts an unpinned kept site too close to a window, beyond the truck's reach, or anywhere else that no site may be proposed, it's left out, and not moved. The map crosses it out, and the Plan tab says why. The others stay, though their letters close up. It comes back as soon as its spot is allowed again, or is pinned, which takes a footpath.
- **So does counting every entrance.** One that can't walk to any kept site or pin gets a site at the nearest allowed spot, which others on those footpaths share. Reading order decides which entrance that is, and any tie. The Plan tab says that it isn't a kept one, and it goes when it's no longer needed.
- **Turning it off** forgets the kept sites, and the page chooses again. Undo brings them back. The switch is there whenever there's a plan, and for as long as it's on.
- **While it's on,** there's no retry and no going back to the first layout, and advice only suggests more sites by saying to turn it off.

### Busy periods

- **There are up to eight,** each with a name, its own figures and its own spares. An older drawing's season opens as "Kimchi season". They're listed by first day, and the panel, the map and the printout show the one that's chosen, which is the earliest after a reload. The tab's badge counts every period's overflowing sites, and each other problem once. Advice isn't a problem.
- **At least seven days lie between two periods.** A change that breaks this is refused, naming the other period, and a file that breaks it doesn't open.
- **A new period** lasts three days, and starts on the first free date from today. The kimchi season starts on the third Saturday of November, or the first free date after it. Its button is there until a period has that name.
- **A first day** that's typed counts on Enter or on leaving the field, and one that's picked from the pop-up calendar counts at once. Either is one step to undo. If it ends up refused, the period is where it was before you began to type, or opened the calendar.
- **Removing a period** asks first, with its name and dates. Declining changes nothing, and one Undo brings it back. If another tab changes that period before you answer, nothing is removed, and a notice says so.
- **A period's span** runs from its first day to the evening before the first usual pickup after its last day. Marks never change it, so to mark the pickup that ends it, lengthen the period.
- **A date in the span has one mark at most.** On "No truck", nothing is collected, and the waste stays, including what has overflowed. An "Extra pickup" goes on a date without a usual one, and empties every site in the morning. It adds nothing if that has become a usual day. A chart shows a pickup as missed only on a usual day.
- **A mark stays with its date and its period.** Outside the span, it's listed as not counted and can be cleared, and it counts again if the span returns.
- **Temporary bins** stand at the planned sites, only where those would overflow, and stay to the end of the span. Each spare in turn goes to the site that would overflow the most, and in a tie to the earlier letter.
- **When a period overflows,** one line names the sites, and each one's dates and amounts are with its chart. The tab gives the fewest spares in all, and the lowest "Most extras at one site", that would end every overflow at the sites that can take extras. It names any overflowing site that can take none, and gives no figures if only those overflow.
- **It also gives the fewest further pickups** that would end every overflow at every site, with the spares and the limit as entered, shared out afresh. They're on unmarked dates in the span without a usual pickup. Among equally few, the first is as late as it can be, then the second, and so on. If a pickup on every such date wouldn't do, it suggests none, and gives the first date that would then still overflow.

## What's proved

These hold for every drawing, whatever the search proposes. They follow from the claims on `best_plan`, `problems`, `Outlook.new` and the others that the page calls. The names in brackets are the files that have those claims.

- **Nearest site** (plan, survey, walks). An entrance's route runs along the footpaths to a site of the plan, and is as long as it says. No walk to any site is shorter, and a tie goes to the earlier letter. An entrance has no site only if no walk leads to a site or to a spot where one is allowed.
- **Counted once** (plan). No site is listed twice, and a site's households and waste are the sums over just the entrances that go to it. The sites' waste adds up to that of all the entrances that have a site.
- **Which roads count** (roads, drawing). They're just the spots that the truck can drive to from a gate, or with no gate, those of the largest piece, with the tie as above. Road and gates under a building or its walls are left out first, so no drive enters one or cuts its corner. Marking a gate and erasing never leave a gate off the road.
- **Where sites stand** (plan, siting, grid). Every site that isn't pinned is at least the clearance from every window, and within the reach of a road that counts, by a line that enters no building. It's on a footpath, and not in a building, a doorway, a truck road or a no-bin area. Every pin stays with its wired bins, and gets more only if it has room and a site could be proposed there.
- **Kept sites** (keeping, plan, report). Turning the switch on changes no site, and no site's households, waste, bins or ordinary week. A spot that the drawing lists as kept has a site exactly when it's pinned or a site may be proposed there. Any other site is a pin, or is joined by footpath to an entrance that can't walk to any pin or remaining kept site. The Plan tab's warnings name each kept site that's left out, and each new site but a pin. That the switch lists the sites that were showing is only tested.
- **Bin counts** (plan, sizing). A site has the fewest bins that keep an ordinary week within the fill goal, and never fewer than its wired ones. If that's more than it may have, it has as many as it may.
- **Forecasts** (waste, sizing, period). Each evening has all that was thrown away since the truck really last came, by the figures and marks that you entered, against what the site's bins and extras hold. A week runs from Monday to Sunday, and every ordinary week is the same. A period's forecast covers just its span, and the period and its marks change no other day.
- **Periods** (periods). A drawing never has more than eight, or two with under seven days between them, so one's waste and marks never affect another's forecast. A change to a period is refused exactly when it would break that gap. Adding, changing or removing one leaves the others as they were.
- **Overflow warnings** (report, outlook, warnings). Every site that would overflow has a warning with its letter, and each day and amount. An ordinary week's gives weekdays, and a period's gives dates. In a period, a site that doesn't overflow has no such warning with its chart.
- **Other warnings** (report, outlook). The Plan and Busy periods tabs both name every entrance without a site. Both name each pin beyond the truck's reach, and say that someone has to take its bins to the truck. The Plan tab also names every pin that breaks another rule, and warns if any road outside the buildings is cut off.
- **The all-clear** (report, outlook). The Plan tab has no warnings exactly when none of the warnings above is due, no walk is over the goal, and there are no more sites than the limit. A period is called clear exactly when every entrance has a site and nothing overflows in it. Its only warnings then are of pins beyond the truck's reach.
- **Temporary bins** (period, outlook). They never exceed the spares or the limit on extras at one site, and only go where new bins may. A site would overflow with one fewer than it gets. One that still overflows can't take another, or else the spares have run out.
- **How many spares it takes** (period, outlook). If a site that can take extras overflows, the period gives a number of spares and a limit on extras at one site. Entering both, where the fields allow it, ends every overflow at such sites, and entering less of either doesn't.
- **Which trucks to book** (booking, outlook, warnings). A period that overflows either suggests pickups, or says that they can't end it. They're chosen from the unmarked dates in its span that have no usual pickup, with the spares as entered. Booking them ends every overflow at every site, no fewer would, and each is as late as it can be. If it says that pickups can't, then no choice of those dates would. The date that it gives then is only tested.
- **Pinning a marker** (drawing). The pin goes on the very spot that it's given, and no other pin changes. If that has no footpath, the drawing is unchanged. Which marker a click means is only tested.
- **Ranges** (figures). Each range that a notice can give for a number is exactly what a drawing can hold. That each field uses its own range is only tested.

## Where the proofs stop

- **At the views.** No claim says that the page passes your current drawing to those functions, or draws what they return.
- **At your edits.** The proofs take the drawing as it stands. Apart from the rules above on gates, pins and periods, no claim says what an edit, Undo, Save or Open does to it. So it's only tested that they don't lose a pin or a kept site.
- **At calls that return.** No claim rules out a panic or an endless search. Indexes and arithmetic that the compiler can't prove safe are checked at run time.
- **At the definitions that the claims share with the code,** where one slip would change both. Those are which spots are linked and how far apart, which of two sites has the earlier letter, and whether a line passes between buildings that touch. A diagonal of four spots or more is proved to stay linked, whatever is beside it. A building is proved to block every line that enters it, but not to let every other line by.
- **At the wording.** The claims also share the code that writes out a site's letter, a day, an amount, and the spares and limit that a period needs. If that wrote the wrong date or figure, only the tests would catch it.
- **At the search.** When it compares layouts, it's proved to send each entrance to the nearest site, with the same rule for ties. Nothing else about it is, so a poor layout would meet every claim.

## What's only tested

- Those shared definitions and the wording, which site gets a scarce spare, which long walks a warning names, the reason that a warning gives, and that no site is wrongly warned about beside one that's rightly so. Plans, periods with marks and their overflow warnings are compared with a slow, plain model (model.tests), on generated drawings that have every kind of mark and setting. They cover about 40 by 40 m.
- The line that names the overflowing sites, and the first date that would overflow with every pickup booked, against that model. Suggestions are also compared with trying every set of dates (booking.tests).
- That periods and marks don't change the ordinary plan (model.tests), that an older drawing loses nothing and keeps its season's figures (older.tests), and which dates a new period gets (periods.tests).
- That keeping the sites changes no route and no period's forecast (keeping.tests). That an added site is at the nearest allowed spot, that one is shared by all on its footpaths, and that the warning about the limit says when sites are kept (model.tests). That the sample's plans with the switch off are as they were before: three are recorded in keeping.tests.
- That the order of drawing changes no plan, warning or forecast, by shuffling generated drawings and variations of the sample (order.tests).
- That the spares and limit that a period needs are said just once, that there are none if only sites without room overflow, and that those sites are named (outlook.tests).
- That a straight footpath is as long as it was drawn, unless it's a diagonal of under four spots (survey.tests), and that no site is allowed where buildings shut it off from the truck (siting.tests).
- That the search scores a layout by the loads and walks that its plan will have, that moving or dropping one site doesn't improve a small drawing's plan, that a retry never overflows more or needs more sites than the first layout, and that the limit on sites is only broken for a pin or to reach an entrance (scoring.tests). That a pin doesn't worsen the plan is tested on the sample, with varied figures (layouts.tests).
- All that the page shows and does: the map, the charts, the totals, the list of periods, the badge, the calendar, the list of marks, drawing, the notices, printing, the keyboard, undo, saving and files. For drawings in which several sites overflow, the warnings, charts and marks are read back and compared with the model (shown.tests). The owner's cases for periods are in cases.tests, and those for the switch, with its advice and printout, in kept_cases.tests.
- With a real browser's pointer and keys: buildings over the road (blocked_road.tests), double-clicks and the question before a period goes (removing.tests), typing and picking a first day (first_day.tests), and clicks round each kind of marker (marker_clicks.tests).

## How good the search is

It adds, moves and drops one site at a time, and then shakes up a few at a time, up to 50 times. It can miss the best layout, and whatever is then wrong is still shown. Here, a better layout has less overflow, less walking over the goal, or fewer sites.

| Drawings | Compared with | A better layout exists | It would avoid an overflow |
|-|-|-|-|
| 3,000 small, generated ones | Every layout | 2 | 0 |
| 1,000 small ones with a large pin down a lane | Every layout | 0 | 0 |
| The sample, from 400 to 1,500 g in 111 steps | 2,000 shakes | 0 | 0 |
| The sample, with 500 mixes of waste, clearance, walking goal and limit | 2,000 shakes | 14 | 3 |
| The sample, with 300 mixes of fewer bins at a site, more sites and pins | 2,000 shakes | 25 | 0 |

misses.tests repeats the first two rows. The others were measured once, and may be too low, since the longer search can miss too.

Larger drawings get fewer shakes, and it misses more often. Of 175 drawings with 60 entrances, 31 overflowed. In at least 11 of those 31, a layout with less overflow existed, which pinning one of the proposed sites found. In two, it had none, down from 34.5 kg and 3.9 kg. Five retries found none of these layouts. That was measured once, while the search still took entrances in the order that they were drawn.

The page waits for the plan. A change takes about 0.02 s in the sample, 0.2 s with 120 entrances, and 1.4 s with 600. Eight of the longest periods, with no truck on any date, make that 0.03 s in the sample and 0.3 s with 120 entrances. While the sites are kept there's no search, so a change is quicker.

## The code

It's all in site/src, with the styles in site/styles.

| Part | Files |
|-|-|
| What's drawn | grid, complex, periods, drawing, sample, and older for drawings that had one season |
| The rules | roads, figures, siting, network, walks, survey, calendar, forecast, sizing, plan, keeping, period, booking |
| What the claims are stated in | waste, warnings, proofs/ |
| The search, which only proposes | search, scoring |
| What's said about a plan | report, outlook, words |
| The page's state | project, tools, selection, agenda, layouts, documents, keys |
| The views | app, and the rest |

The page uses Stet's look, data table, zoomable frame, undo, tabs, menus, dialogs, toasts, tooltips, shortcuts, file button and icons. It leaves out extra/panes, since the map has a fixed shape, and the panel has to move under it on a phone. The charts and the calendar are plain HTML, since there's no part for them. The calendar isn't a data table, since it has no rows of records to sort or filter.
