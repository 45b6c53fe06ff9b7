# Food Waste Bin Sites

A web page that places shared food waste bins around an apartment complex. You draw the complex, and it chooses the sites and their bins, sends each entrance to its nearest site, and charts how full each one gets. It has no server, and keeps your drawing in the browser.

It's written in Stet, whose pages are experimental. It has only been tried in Chromium.

    stet run --watch    # serves it at http://127.0.0.1:8080, and needs Node 22.15 or later
    stet prove          # proves the claims
    stet test           # runs the tests, some of them in Chromium
    stet release        # writes the site to site/dist

## Using it

1. Start from the sample, or choose **New**. Draw the buildings, entrances, footpaths, ground-floor windows and truck roads. The plan follows every change.
2. Enter the households under **Entrances**, and the waste, pickup days and limits under **Settings**. The figures that it starts with are guesses, so put in your own.
3. **Pin** the bins that are already wired for power, and **Try another layout** around them.
4. Under **Kimchi season**, see where temporary bins should go, and what would still overflow.

**Save** and **Open** keep a drawing in a file, and **Print** gives the map and the open tab. The ⓘ button lists the keys.

## The rules that it keeps

- Every entrance is counted at exactly one site, the nearest by footpath, even when another has more room.
- No proposed site is too close to a window, or beyond the truck's reach.
- Any expected overflow is shown with its day.

The brief leaves some things open, and this is how they're settled.

- **An entrance with no footpath to any allowed spot or pin** can't be counted anywhere. It's marked, and the plan is called incomplete. If one can be served by going over the limit on sites, the page does that and says so.
- **A pin that breaks a rule** stays, since its bins exist and people will use them. It's reported, and gets no new or temporary bins.
- **In a tie,** an entrance goes to the site with the earlier letter.
- **The map** is about 300 by 200 m, with spots 5 m apart, and a diagonal step counts as 7 m. People walk on footpaths and through entrances, and not on truck roads. A footpath that's drawn through a building is a passage.
- **Windows and the truck** are measured in a straight line, and exactly the set distance is allowed. The truck doesn't reach through a building, and is assumed to be able to get to any truck road.
- **A site stands on a footpath,** and not in a building, a doorway, a truck road or a no-bin area.
- **The truck comes in the morning** and takes everything, even what has overflowed. It never misses a pickup day. The weekend's and the season's extra percentages are added together.
- **A layout is judged** by its overflow, then by walks over the goal, then by its number of sites, and then by the total walk. A retry puts being different ahead of the total walk.
- **Temporary bins** stand at the planned sites, only where those would overflow, and stay until the first pickup after the season.

## What's proved

These hold for every drawing, whatever the search proposes, for any call that returns.

- **Nearest site** (plan, survey, walks). An entrance's route runs along the footpaths to a site of the plan, and is as long as it says. No walk to any site is shorter. An entrance has no site only if no walk leads to a site or to a spot where one is allowed.
- **Counted once** (plan). No site is listed twice, and a site's households and waste are the sums over just the entrances that go to it.
- **Windows and the truck** (plan, siting). Every site that isn't pinned is at least the clearance from every window, and within the reach of a truck road. Every pin stays with its wired bins, and gets more only where a site could be proposed.
- **Bin counts** (sizing). A site has the fewest bins that keep an ordinary week within the fill goal, between its wired bins and its limit.
- **Overflow** (forecast, calendar). A forecast lists exactly those of its days on which more waste is waiting than the bins hold. Waste builds up until a pickup, every ordinary week is the same, and the season changes no day before its start or after the next pickup.
- **Temporary bins** (season). They never exceed the spares or the limit for a site, and never go too close to a window or beyond the truck's reach.

## What's only tested

- The definitions that the claims share with the code: which spots are linked and how far apart, whether a building is in the truck's way, a day's weekday and its share of waste, and a site's limit on bins. So are the days and the capacity that each forecast is given. Whole plans are also compared with a slow, plain model on generated drawings.
- How ties are broken, how many temporary bins a site needs, and which site gets a scarce one.
- How good a layout is. The search adds, moves and drops sites, and may miss the best layout, including one that would avoid an overflow.
- All that the page shows and does: the map, the charts, the totals and messages, drawing, undo, saving and files.

With 120 entrances, a change takes about 0.4 s to plan, and the page waits for it.

## The code

It's all in site/src, with the styles in site/styles.

| Part | Files |
|-|-|
| What's drawn | grid, complex, drawing, sample |
| The rules | siting, network, walks, survey, calendar, forecast, sizing, plan, season |
| The search, which only proposes | search, scoring |
| What's said about a plan | report, outlook, words |
| The page's state | project, tools, selection, layouts, documents, keys |
| The views | app, and the rest |

The page uses Stet's look, data table, zoomable frame, undo, tabs, menus, dialogs, toasts, tooltips, shortcuts, file button and icons. It leaves out extra/panes, since the map has a fixed shape, and the panel has to move under it on a phone. The charts are plain HTML, since there's no part for them.
