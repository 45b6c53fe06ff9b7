# Reviews

The owner has since settled what these two reviews found, but for question 5. README.md has the rules as they now stand.

## 2027-01-09, at c752ba0

Two bugs, and five things for the owner to decide.

### What was tried

All of it was on the built page, in Chromium.

- 300 random variations of the sample were compared with a separate model: where sites may stand, nearest sites, bin counts, overflow warnings, a period's overflows with marks and extras, and its suggested pickups. The 297 that had sites were then pinned, kept, edited and compared again. All agreed, and no pin added overflow.
- Typing and then clicking, tapping or scrolling away; slow typing; Undo and Redo; drawing while zoomed and off the edge; two tabs; Korean names; and replacing a drawing and getting it back, with files that were cut short, newer or began with a byte order mark.
- A4 PDFs of the Plan, Busy periods and Entrances tabs, with 24 and 120 entrances. A period's charts line up.
- 600 entrances on a fully paved map, where a change took 3.2 s, and 600 with the most waste and eight of the longest periods. Nothing panicked.

Not tried: other browsers, a screen reader, and the date field's pop-up calendar.

### Bug 1: the same drawing gets two plans, and Open doesn't bring the saved one back

**Input.** In the sample, set the daily waste to 1,050 g and the distance from any window to 10 m. Save. Erase entrance 101-1 (column 4, row 6), put an entrance back on that spot, and enter 40 households. It's named 101-1 again, so every mark, name and figure is as it was. Then open the saved file, and choose Replace.

**Right answer.** One plan throughout, since README.md says "The same drawing always gets the same plan". And a file that's opened should show what was saved.

**What it did.**

| When | Bins | Longest walk | Overflow |
|-|-|-|-|
| When saved | 37 | 180 m | None |
| With the entrance put back, when four of the eight sites have moved | 36 | 90 m | G, every Sunday, by 14.1 kg |
| After opening the file, and after a reload | 36 | 90 m | G, every Sunday, by 14.1 kg |
| The same file, opened over the plain sample | 37 | 180 m | None |

Nothing says that the file's plan didn't come back. It's uncommon: of 120 random mixes of the sample's settings, 7 gave two plans, all at 1,050 g.

### Bug 2: a first day that's refused still moves the period

**Input.** On Jan 9, 2027, in the sample, choose "Plan the kimchi season" and then "Add a period", which starts on Jan 9. In its "First day", which has the month first, type `11`, pause for a second, type `182027`, and press Enter.

**Right answer.** Nov 18 is too close to the kimchi season, so the period stays on Jan 9, as it does if there's no pause. README.md says that such a change is refused, that "A figure that's refused changes nothing", and that a figure "counts once you press Enter or leave its field".

**What it did.** It showed the refusal, but the period had moved to **Nov 9**, a date that nobody asked for, and was saved there. Nothing says that it moved, though Undo takes it back. Likewise `02`, a pause and `302027` is refused as no date, and leaves the period on Feb 9. Reloading after only the month has been typed keeps the half-typed date too.

### For the owner to decide

Each starts from the sample. README.md gives the rules behind the first four.

1. **A small correction can take away most of the kept sites.** The ticket says that they stay on their spots, but the rules on windows and the truck come first. With the switch on, a distance from windows of 15 m leaves out five of the six. A truck's reach of 14 m, down from 15, leaves out all six and adds one new site. Either way, all 898 households go to one site, which overflows by 1,179.3 kg on Sundays. The Plan tab warns of all this. Should such sites stay with a warning, as pins do?
2. **The Busy periods tab doesn't say that a kept site is left out.** With the switch on, put a window at column 15, row 9, and plan the kimchi season. The tab says "Site A overflows", of the site that the residents know as B, and advises 9 spares for five sites. Only the map's cross, the Plan tab and the printout show that one is missing. Should this tab warn too, and should kept sites keep their letters?
3. **A kept site whose footpath is erased can't be pinned back,** though README.md says that one comes back when it's pinned. With the switch on, erase column 17, row 21, and click its cross with the Pin tool. The pin lands on column 16, as a different site with one bin that overflows, and the kept site stays out. Drawing the footpath again is the way back.
4. **A building that's drawn over a footpath doesn't cut it,** and there's no warning. Draw one from column 19, row 7 to column 22, row 9. Entrance 102-1 still walks 65 m through it to A, and all is called well. With that footpath cut and the sites kept, B overflows (the ticket's case 4). Should the page point out such passages?
5. **The Plan tab's printout has the fault that was mended in a period's.** With the switch on and 700 g, A's chart is stretched out of line with B's, which has an overflow sentence. The ticket only asked about periods.

## 2027-01-09, second review, at b9cf141

Two more bugs, and four things for the owner to decide. The code is the same as in the review above, whose findings aren't repeated.

### What was tried

All of it was on the built page, in Chromium.

- Runs of "Try another layout", and pinning each site in turn, on 766 random mixes of the sample's settings. Runs of up to ten retries on 304 more, and up to five on 175 drawings with 60 entrances.
- 440 random actions with the mouse, in runs of 40 that were then undone, redone and reloaded. Every step came back with its plan, and nothing panicked.
- Five files saved by the page as it was at b30e47f, each with a pin, a retry and a kimchi season. All opened with the same sites and forecasts.
- Double-clicks; clicks on a marker's edge; the date field's pop-up calendar; entering figures in a sorted table; shortcuts under a menu or a dialog; Ctrl+Z in a field; and Back after another tab had edited.
- Storage that's full, and a stored drawing that's too new to read. Both are warned of.
- A phone's width, and PDFs in dark mode, in landscape and of the Settings tab. In A4 landscape, the first sheet has only the title.

Not tried: other browsers, a screen reader, and a real Korean input method.

### Bug 3: a double-click on "Remove this period" removes two periods

**Input.** In the sample, choose "Plan the kimchi season", enter 2 spare bins, and choose "Book 2 pickups". Choose "Add a period". Scroll to the foot of the panel, and double-click "Remove this period".

**Right answer.** The new period goes, and the kimchi season stays. The manager never chose it, and nothing near the button names the period that it's about to remove.

**What it did.** Both went, including the kimchi season's figures and its two booked pickups, with no question and no notice. With three periods, two went. Undo brings back one at a time, but after a reload they're lost. It happened at all four window sizes that were tried, and with 60 to 300 ms between the clicks.

### Bug 4: "Try another layout" can bring an overflow, or another site

**Input.** In the sample, set the daily waste to 1,100 g, the distance from any window to 5 m, and the distance from a truck road to 25 m. Choose "Try another layout" five times.

**Right answer.** Once a layout without an overflow is showing, a retry gives another such layout, or says that it found none "that does as well". README.md says that "a retry never overflows more or needs more sites", and that being different only comes ahead of the total walk.

**What it did.** The fifth retry was worse than the fourth in both overflow and walks.

| Layout | Overflow | Longest walk |
|-|-|-|
| The first, and retry 1 | D, every Sunday, by 23.6 kg | 180 m |
| Retries 2, 3 and 4 | None | 130, 125 and 145 m |
| Retry 5 | D, every Sunday, by 23.6 kg | 180 m |

Likewise, at 1,200 g, 10 m from windows, a walking goal of 50 m and 10 sites at most, retry 3 has nine sites and retry 4 has ten, with the same overflow and the same long walks. The overflow is shown, and Undo goes back. It's rare: 5 of the 1,070 mixes did it, all at 1,100 g or more. None was worse than the first layout, so if that's all that README.md means, it should say so.

### For the owner to decide

These are numbered on from the five above.

6. **A building that's drawn over a truck road doesn't stop the truck,** and there's no warning. README.md allows passages for footpaths, but says nothing of roads. In the sample, draw a building from column 18, row 23 to column 22, row 27, across the only road north. All is still called well. If that road is really cut, four of the six sites are beyond the truck's reach. Should the page point this out?
7. **A click near a marker's edge acts on the next spot,** with the Erase and Pin tools. On a blank drawing, put an entrance on a building's wall, and erase at the right-hand end of its marker. The whole building goes, and the entrance stays. In the sample, a window goes instead. With "Keep these sites" on, a click of the Pin tool on the left side of B's marker adds a seventh site 5 m away and reletters five. The old marker then hides the new one's letter and bin count. The cursor's ring does show the spot. Should a click anywhere on a marker mean that marker?
8. **The search misses more often on a larger complex,** which README.md says hasn't been measured. Of 175 drawings with 60 entrances, 31 overflowed. In 11 of those, merely pinning one of the proposed sites gave less overflow, and in two it gave none, down from 34.5 kg and 3.9 kg. Five retries found none of these layouts. Is one quick search still enough at that size?
9. **A pin can add a walk over the goal.** README.md says that it never brings more "walks over the goal", but what's compared is the meters over the goal, times the households. In the sample at 1,050 g, 5 m from windows and 20 m from a truck road, pin A. The warning goes from three entrances to four, adding 102-3 at 95 m, while the other three each get 5 m shorter. Is that the measure that's wanted? If so, README.md should say it.
