# Notes

## Open questions about the spec
- **Should moving all of a zone's days along by one count for so much?** Mon Wed Fri at 05:00 to Tue
  Thu Sat at 05:00 has a reading on the old days, so it "begins 1440 min later". The search weighs it
  as that, and would sooner change the number of days or lengthen a wait, within the `max_gap`.
- **Which is the "own day" of a turn after midnight?** It's taken to be the day that its cycle began,
  as in its "now" row. So Saturday's 23:50 moved to "Sun 00:10 (next day)" "begins 1460 min later".
  Counting from Monday would make that "other days, begins 20 min later".

## Rules that must always hold
1. Valves that are open together never draw more than the supply gives, whichever controllers they
   are on.
2. No valve is open outside the permitted hours.
3. Every placed zone gets its weekly minutes, within the tolerance.
4. No run is longer than the zone's runoff limit.
5. A zone always gets its soaking pause between two runs, and never waits too many days for water.
6. The settings can be keyed in as they are: no controller gets more programs, starts or minutes
   than it has, or has to run two valves at once.
7. No zone is lost. Each is in exactly one program, or is reported as not fitting.
8. A zone is never told that it can't fit alone when it can, at any run length within the tolerance.
9. A zone is never left out if a spare program on its controller could water it, with the other
   settings as printed.
10. The reason that a dry zone is given is true as it's worded.
11. A zone whose runs all move by the same amount, under 12 hours, is told that amount and no other
    change of timing, wherever midnight or the end of the week falls.

## Other rules
- A zone may take any days that keep its longest wait within its `max_gap`. A blank one allows one
  day more than its longest old wait.
- Each start runs a program's valves one at a time, in order of their numbers and with no delay. A
  start can be set to any whole minute.
- A valve is in one program at most.
- Schedules are weekly. "Every second day" has to be given as weekdays.
- All the controllers share one supply, whose flow never varies.
- Placing a zone comes before keeping the others' days and times. All zones count the same, so when
  time is short, several small ones may be placed in preference to one large one.
- Among plans that place as many zones, even spacing of days counts for more than keeping the same
  weekdays. But a move is measured as it's reported, so moving all of a zone's days along by one
  counts as 1,440 minutes. The weights are at the top of src/choices.stet and src/reading.stet.
- A run has the length that comes closest to its weekly minutes, unless shorter runs, on any
  controller, place more zones. No run stays short if one more minute would keep every rule.
- Zones in one program get their minutes back in turn. Between programs, a cut may fall unevenly.
- A zone that can't fit alone, but would with a larger `max_gap`, is told the limit in force and the
  least that would do, allowing for shorter runs.
- A zone is told that its minutes "can't be matched" only if that's so on any days, whatever its
  `max_gap`. If they can be, but no `max_gap` would let it fit, it's given the reason about the hours.
- A taken program "suits" a zone that's left out if its days and number of starts could water the
  zone alone, at any run length within the tolerance. That zone is told "No time was found".
- A zone stays on the controller and valve that it's wired to.
- A start belongs to its calendar day, so Monday's 00:30 comes before Monday's 23:30. A cycle that
  is running at midnight carries on, and ends by the midnight after.
- A zone's new runs are read as belonging to their own day (their cycle's), the day before or the day
  after: whichever puts it on its old days, and then is nearest its old times. It has "other days" if
  none does. A tie goes to their own day. The settings, the rows and `max_gap` go by their own day.
- If several amounts under 12 hours would describe a move of all of a zone's runs, it's told the
  smallest.
- Otherwise, a daily zone that stays daily has its runs lined up so that the first and last of its
  "was" row move least. If that leaves a move of over 12 hours, its old day may count from noon.
- A soak is a minimum: a new pause may be longer. If `soak` is given, it replaces the old pause.
- An old schedule may break the supply, the hours or its runoff limit, but its own runs can't overlap.
- Run lengths and soaks are whole minutes, from 1 to 1,440. A zone that's turned off has no row.
- A file that isn't UTF-8 is refused, with advice on saving it from Excel. No encoding is guessed.
- A column that's read can't be in a file twice. Other headings may repeat.
- A controller's name matches whatever its capitals. Zones may share a name.
- If two run lengths are equally close to the weekly minutes, the shorter is used.
