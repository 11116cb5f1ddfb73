# Notes

## Open questions about the spec
None.

## Rules that must always hold
They go by when valves really open and close, delays included. Comments in src/ cite them by number.
1. Valves that are open together never draw more than the supply gives, whichever controllers they
   are on.
2. No valve is open outside the permitted hours, or outside its zone's own hours if it has any.
3. Every placed zone gets its weekly minutes, within the tolerance.
4. No run is longer than the zone's runoff limit.
5. A zone always gets its soaking pause between two runs, and never waits too many days for water.
6. The settings can be keyed in as they are: no controller gets more programs, starts or minutes
   than it has, or has to run two valves at once. Every start is on its `start_step`, and every run
   of over 60 minutes is a multiple of its `long_step`.
7. No zone is lost. Each is in exactly one program, or is reported as not fitting.
8. The reason that a dry zone is given is true as it's worded. So it's never told that it can't fit
   alone when it can, with any starts and run length that its controller accepts, within the
   tolerance.
9. A zone is never left out if it could be added with all other days, starts and run lengths as
   printed: either in a spare program on its controller, or by joining a printed program at its
   closest length or a shorter one within the tolerance. Later valves may then open later, if every
   rule holds.
10. A zone whose runs all move by the same amount, under 12 hours, is told that amount and no other
    change of timing, wherever midnight or the end of the week falls. No zone is told just "begins N
    min later", or earlier, unless every run moved so.
11. No valve opens sooner than its controller's `delay` after any of that controller's valves has
    closed, whichever programs they're in, and across midnight and the end of the week.

## Other rules
These are the ones that neither SPEC.md nor README.md gives.

### Reading the sheets
- A column that's read can't be in a file twice. Other headings may repeat.
- A controller's name matches whatever its capitals. Zones may share a name.
- An old schedule may break the supply, the permitted hours, its own hours or its runoff limit, but
  its own runs can't overlap.
- In `own_hours`, a semicolon always ends a window, so it can't separate a window's days.
- Own hours that are never permitted are accepted, and the zone is reported as not fitting.

### Choosing the plan
- All zones count the same, so when time is short, several small ones may be placed in preference to
  one large one.
- Among plans that place as many zones, even spacing of days counts for more than keeping the same
  weekdays. The weights are at the top of src/choices.stet and src/reading.stet.
- Zones in one program get their minutes back in turn, a minute or a `long_step` at a time. Between
  programs, a cut may fall unevenly.
- The search tries a zone that can't fit alone as a later valve if its pause spans a break in the
  hours, or if the valves ahead of it bring its turn into its own hours. Their runs may be shortened
  for that, but are never made longer than their closest lengths.
- A zone that the search leaves out gets a spare program if it can. Otherwise it joins the printed
  program that cuts it least, and then changes least. Such zones take their turns in the order of the
  controllers and valves.
- A cycle's length includes the pauses between its valves, but not the wait after the last one.

### Writing the report
- Own hours are shown as they were given, without joining windows, even for a zone that doesn't fit.
- If a controller's limits are blamed, each that isn't at its default is listed, even if it isn't to
  blame.
- If two readings of a move across midnight tie, the runs belong to their own day, which is their
  cycle's. The settings, the "now" row and `max_gap` always go by that day.
- If several amounts under 12 hours would describe a move of all of a zone's runs, it's told the
  smallest.
- Otherwise, a daily zone that stays daily has its runs lined up so that the first and last of its
  "was" row move least. If that leaves a move of over 12 hours, its old day may count from noon.
