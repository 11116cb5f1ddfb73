# Notes

## Open questions about the spec
None.

## Rules that must always hold
They go by when valves really open and close, delays included.
1. Valves that are open together never draw more than the supply gives, whichever controllers they
   are on.
2. No valve is open outside the permitted hours.
3. Every placed zone gets its weekly minutes, within the tolerance.
4. No run is longer than the zone's runoff limit.
5. A zone always gets its soaking pause between two runs, and never waits too many days for water.
6. The settings can be keyed in as they are: no controller gets more programs, starts or minutes
   than it has, or has to run two valves at once. Every start is on its `start_step`, and every run
   of over 60 minutes is a multiple of its `long_step`.
7. No zone is lost. Each is in exactly one program, or is reported as not fitting.
8. A zone is never told that it can't fit alone when it can, with any starts and run length that its
   controller accepts, within the tolerance.
9. A zone is never left out if a spare program on its controller could water it, with the other
   settings as printed.
10. The reason that a dry zone is given is true as it's worded.
11. A zone whose runs all move by the same amount, under 12 hours, is told that amount and no other
    change of timing, wherever midnight or the end of the week falls.
12. No valve opens sooner than its controller's `delay` after any of that controller's valves has
    closed, whichever programs they're in, and across midnight and the end of the week.
13. A zone's valve is never open outside its own hours, if it has any.
14. A zone is never left out if it could join a printed program, at its closest length or a shorter
    one within the tolerance, with all other days, starts and run lengths as printed. Later valves
    may then open later, if every rule holds.
15. A timing line of just "begins N min later", or earlier, means that every run moved so.

## Other rules
- A zone may take any days that keep its longest wait within its `max_gap`. A blank one allows one
  day more than its longest old wait.
- Each start runs a program's valves one at a time, in order of their numbers. Each opens exactly
  the controller's `delay` after the one before closes, at any minute. There's no pause before the
  first, or for a valve that's skipped.
- A pause between valves draws no water, and may fall outside the permitted hours. It counts toward
  soaks and the cycle's length. The wait after the last valve isn't part of the cycle.
- A zone's own hours never widen the permitted hours: it's watered only where both allow. If they
  never do, the input is still accepted, and the zone is reported as not fitting.
- In `own_hours`, a semicolon always ends a window, so it can't separate a window's days.
- Own hours are shown as they were given, without joining windows, even for a zone that doesn't fit.
- A valve is in one program at most.
- Schedules are weekly. "Every second day" has to be given as weekdays.
- All the controllers share one supply, whose flow never varies.
- Placing a zone comes before keeping the others' days and times. All zones count the same, so when
  time is short, several small ones may be placed in preference to one large one.
- Among plans that place as many zones, even spacing of days counts for more than keeping the same
  weekdays. A move is measured as it's reported. The weights are at the top of src/choices.stet and
  src/reading.stet.
- Of the lengths that its controller accepts, a run has the one that comes closest to its weekly
  minutes, unless shorter runs, on any controller, place more zones. No run stays short if the next
  of those lengths would keep every rule.
- Zones in one program get their minutes back in turn, a minute or a `long_step` at a time. Between
  programs, a cut may fall unevenly.
- Whether a zone fits alone, the `max_gap` that it needs and whether a program suits it are judged
  within its own hours, and its controller's `start_step`, `delay` and `long_step`.
- A zone that can't fit alone may still be placed as a later valve: if its pause spans a break in the
  hours, or if the valves ahead of it bring its turn into its own hours. Their runs may be shortened
  for that, but are never made longer than their closest lengths.
- A zone that the search leaves out gets a spare program if it can. Otherwise it joins the printed
  program that cuts it least, and then changes least. Such zones take their turns in the order of the
  controllers and valves.
- A zone that no `max_gap` would let fit alone, though some would with the default steps and delay,
  is told that its controller's limits rule out a program of its own. Each that isn't at its default
  is listed, even if it isn't to blame.
- A zone that can't fit alone, but would with a larger `max_gap`, is told the limit in force and the
  least that would do, allowing for shorter runs.
- A zone is told that its minutes "can't be matched" only if that's so on any days, whatever its
  `max_gap` and `long_step`. If they can be, but no `max_gap` would let it fit even with the default
  limits, it's given a reason about the hours. That names its own hours only if it would then fit
  without them.
- Both reasons about the hours give a blank `soak`'s pause, even if a shorter one wouldn't help.
- A taken program "suits" a zone that's left out if its days and number of starts could water the
  zone alone, at any run length within the tolerance. That zone is told "No time was found".
- A zone stays on the controller and valve that it's wired to.
- A cycle that is running at midnight carries on, and ends by the midnight after.
- A zone's new runs are read as belonging to their own day (their cycle's), the day before or the day
  after: whichever puts it on its old days, and then is nearest its old times. The day before or after
  only counts if the zone then begins under 720 minutes earlier or later. It has "other days" if no
  reading puts it on its old ones. A tie goes to their own day. The settings, the rows and `max_gap`
  go by their own day.
- If several amounts under 12 hours would describe a move of all of a zone's runs, it's told the
  smallest.
- Otherwise, a daily zone that stays daily has its runs lined up so that the first and last of its
  "was" row move least. If that leaves a move of over 12 hours, its old day may count from noon.
- A soak is a minimum: a new pause may be longer. If `soak` is given, it replaces the old pause.
- An old schedule may break the supply, the permitted hours, its own hours or its runoff limit, but
  its own runs can't overlap.
- Run lengths and soaks are whole minutes, from 1 to 1,440. A zone that's turned off has no row.
- A file that isn't UTF-8 is refused, with advice on saving it from Excel. No encoding is guessed.
- A column that's read can't be in a file twice. Other headings may repeat.
- A heading is only compared with its own sheet's optional columns, so the zones may have a `delay`.
- The limit on commas in a cell that spans lines applies to a heading too.
- A controller's name matches whatever its capitals. Zones may share a name.
- If two run lengths are equally close to the weekly minutes, the shorter is used.
