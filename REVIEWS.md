# Reviews

## 2027-01-09, at c752ba0

Two bugs, and five things for the owner to decide.

### What was tried

All of it was on the built page, in Chromium.

- 300 random variations of the sample were compared with a separate model: where sites may stand, nearest sites, bin counts, overflow warnings, a period's overflows with marks and extras, and its suggested pickups. The 297 that had sites were then pinned, kept, edited and compared again. All agreed, and no pin added overflow.
- Typing and then clicking, tapping or scrolling away; slow typing; Undo and Redo; drawing while zoomed and off the edge; two tabs; Korean names; and replacing a drawing and getting it back, with files that were cut short, newer or began with a byte order mark.
- A4 PDFs of the Plan, Busy periods and Entrances tabs, with 24 and 120 entrances. A period's charts line up.
- 600 entrances on a fully paved map, where a change took 3.2 s, and 600 with the most waste and eight of the longest periods. Nothing panicked.

Not tried: other browsers, a screen reader, and the date field's pop-up calendar.

### Bug 1: the same drawing gets two plans, and Open doesn't bring the saved one back

**Input.** In the sample, set the daily waste to 1,050 g and the distance from any window to 10 m. Save. Erase entrance 101-1 (column 4, row 6), put an entrance back on that spot, and enter 40 households. It's named 101-1 again, so every mark, name and figure is as it was. Then open the saved file, and choose Replace.

**Right answer.** One plan throughout, since README.md says "The same drawing always gets the same plan". And a file that's opened should show what was saved.

**What it did.**

| When | Bins | Longest walk | Overflow |
|-|-|-|-|
| When saved | 37 | 180 m | None |
| With the entrance put back, when four of the eight sites have moved | 36 | 90 m | G, every Sunday, by 14.1 kg |
| After opening the file, and after a reload | 36 | 90 m | G, every Sunday, by 14.1 kg |
| The same file, opened over the plain sample | 37 | 180 m | None |

Nothing says that the file's plan didn't come back. It's uncommon: of 120 random mixes of the sample's settings, 7 gave two plans, all at 1,050 g.

### Bug 2: a first day that's refused still moves the period

**Input.** On Jan 9, 2027, in the sample, choose "Plan the kimchi season" and then "Add a period", which starts on Jan 9. In its "First day", which has the month first, type `11`, pause for a second, type `182027`, and press Enter.

**Right answer.** Nov 18 is too close to the kimchi season, so the period stays on Jan 9, as it does if there's no pause. README.md says that such a change is refused, that "A figure that's refused changes nothing", and that a figure "counts once you press Enter or leave its field".

**What it did.** It showed the refusal, but the period had moved to **Nov 9**, a date that nobody asked for, and was saved there. Nothing says that it moved, though Undo takes it back. Likewise `02`, a pause and `302027` is refused as no date, and leaves the period on Feb 9. Reloading after only the month has been typed keeps the half-typed date too.

### For the owner to decide

Each starts from the sample. README.md gives the rules behind the first four.

1. **A small correction can take away most of the kept sites.** The ticket says that they stay on their spots, but the rules on windows and the truck come first. With the switch on, a distance from windows of 15 m leaves out five of the six. A truck's reach of 14 m, down from 15, leaves out all six and adds one new site. Either way, all 898 households go to one site, which overflows by 1,179.3 kg on Sundays. The Plan tab warns of all this. Should such sites stay with a warning, as pins do?
2. **The Busy periods tab doesn't say that a kept site is left out.** With the switch on, put a window at column 15, row 9, and plan the kimchi season. The tab says "Site A overflows", of the site that the residents know as B, and advises 9 spares for five sites. Only the map's cross, the Plan tab and the printout show that one is missing. Should this tab warn too, and should kept sites keep their letters?
3. **A kept site whose footpath is erased can't be pinned back,** though README.md says that one comes back when it's pinned. With the switch on, erase column 17, row 21, and click its cross with the Pin tool. The pin lands on column 16, as a different site with one bin that overflows, and the kept site stays out. Drawing the footpath again is the way back.
4. **A building that's drawn over a footpath doesn't cut it,** and there's no warning. Draw one from column 19, row 7 to column 22, row 9. Entrance 102-1 still walks 65 m through it to A, and all is called well. With that footpath cut and the sites kept, B overflows (the ticket's case 4). Should the page point out such passages?
5. **The Plan tab's printout has the fault that was mended in a period's.** With the switch on and 700 g, A's chart is stretched out of line with B's, which has an overflow sentence. The ticket only asked about periods.
