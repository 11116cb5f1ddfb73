# Reviews

## 2027-01-08, at d576382

One bug was found, and it's rare. No plan that was replayed broke the supply, the hours, a zone's
own hours, the tolerance or a runoff limit, and nothing panicked.

### What was tried
- About 70 odd sheets: windows that touch, wrap the week or are empty, odd spaces, headings, names
  and numbers, a byte order mark, cells of several lines, and the same sheet twice. Also a file cut
  short, a link, a full disk, and the output piped back in.
- About 4,700 new parks through test/replay.py. Half mixed own hours near midnight with steps,
  delays and runs of up to 700 minutes. Half were built to just fit their own hours, and 5 of those
  lost a zone. Another 5,000 of two or three zones, built to fit with rounder times, lost none.
- Whether cutting one zone's runs cuts another controller's needlessly, in 1,950 parks.
- Times for 36 parks of 48 or 72 zones, many of them crowded. The slowest took 33 seconds. A
  controller with 1,440 starts was no trouble.

### Bug: a zone is told that it's ruled out, though it fits in a program as printed
Both cases use these headings:

    controller,programs,starts,max_minutes,start_step,delay
    zone,controller,valve,flow,days,starts,minutes,max_run,soak,max_gap,own_hours

**The controller is blamed.** The controller is `Gate,2,2,240,15,2`, and the options are
`--supply 100 --hours 00:00-24:00 --tolerance 10`.

    Hedge,Gate,1,60,Mon Wed Fri,05:00 23:00,22,22,5,3,
    Bed,Gate,2,60,Mon Wed Fri,00:00 12:00,7,7,5,3,Mon Wed Fri 14:25-14:52; Mon Wed Fri 15:45-15:55
    Lawn,Gate,3,60,Mon Wed Fri,01:00 21:00,23,23,5,3,Mon Wed Fri 14:54-15:16; Mon Wed Fri 15:34-16:19
    Pots,Gate,4,60,Mon Wed Fri,03:00 18:00,6,6,5,3,
    Path,Gate,5,60,Mon Wed Fri,00:00 16:00,16,16,5,3,Mon Wed Fri 15:18-15:33; Mon Wed Fri 16:18-16:53

It exits with 1. Path gets no water, and is told "Its controller's limits rule it out (start_step
15, delay 2)." Program B is Mon Wed Fri at 14:45 15:45, with Bed 7 min and Lawn 22 min. Adding Path
to it for 15 min, and changing nothing else, waters it at 15:18 and 16:18, 6.25% short.

**Its own hours are blamed.** The controller is `Gate,1,2,240,1,2`, and the options are
`--supply 100 --hours 18:00-08:00 --tolerance 10`.

    Verge,Gate,1,60,Wed Sat,01:00 03:00,28,28,5,4,Wed Sat 21:41-22:28; Wed Sat 23:24-00:31
    Lawn,Gate,2,60,Wed Sat,01:00 03:00,28,28,5,4,Wed Sat 22:10-22:58; Thu Sun 00:13-00:41
    Bed,Gate,3,60,Wed Sat,01:00 03:00,14,14,5,4,Wed Sat 23:00-23:16; Thu Sun 00:43-01:16
    Cafe,Gate,4,60,Wed Sat,01:00 03:00,23,23,5,4,Wed Sat 23:15-23:37; Thu Sun 00:38-01:20

It exits with 1. Cafe gets no water, and is told "Its own hours rule it out. ..." Program A is Wed
Sat at 22:00 23:43, with 28, 28 and 14 min. Adding Cafe to it for 21 min waters it at 23:16 and
00:59, 8.7% short.

**The right answer** places the zone, since both of those plans keep every rule in test/replay.py's
`watch_week`. README.md lets the search miss a fit, but then rule 10 in NOTES.md still applies: "The
reason that a dry zone is given is true as it's worded." Neither zone is ruled out, and the gardener
is sent to change a controller or hours that would do.

### For the owner to decide
Each of these was seen, and is either described already or not ruled out.
1. **Should a heading that's nearly right be refused?** Under `own hours` or `own-hours`, a cafe lawn
   with `22:00-05:00` is watered at 19:00, with exit code 0. So it is under `own_hours` followed by a
   no-break space, which looks right. The only sign is a missing line. A column headed `delay (min)`
   is ignored too, so a cycle that's planned to end at 08:00 would run past the permitted hours.
2. **May a run be lengthened, within the tolerance, to place another zone?** With a `start_step` of
   15, take a lawn of 19 min daily on valve 1, and a path of 20 min daily on valve 2 with own hours
   `05:20-05:40`. At a tolerance of 10, the path is told that its controller's limits rule it out.
   Giving the lawn 20 min at 05:00 would water both.
3. **Should a zone be told when midnight is the obstacle?** Three 10-minute runs on Mon Thu, with a
   `max_run` of 10 and a soak of 60, take 150 minutes. Own hours of `Mon Thu 22:00-02:00` give 240,
   yet the zone is told that its runs and pauses couldn't fit into them. That's because a program's
   starts belong to one calendar day, which only NOTES.md says.
4. **Should "begins 10 min later", with nothing after it, always mean that all the runs moved so?**
   Daily 05:00 12:00 19:00, with own hours `05:10-08:00; 19:10-20:00`, goes to 05:10 07:50 19:10 and
   is told just that. Its middle run is 250 min earlier, which only the "now" row shows.
5. **Is it all right that an unrelated row can cost a zone water?** In 1 of the 1,950 parks, five
   zones fitted at full length until a second controller was listed. Even with no zones on that
   controller, two of the five were then cut, by 7.5% and 20%, at a tolerance of 20.

## 2027-01-08, a second look, at 489f3cd

No new bug was found. The code hasn't changed since the review above, so its bug and its questions
still stand.

### What was tried
- 800 parks whose old schedules already make a lawful plan, with shared programs. All kept their
  days and water, and just one had any times moved.
- 800 parks with all day to water but few programs, against a search of every grouping. None lost a
  zone that could have been placed.
- 900 parks with short hours and no own hours. No dry zone could be added to a printed program, and
  no shortened run could move to one at full length. Five placed one zone fewer when they were given
  more programs or starts.
- About 370 parks of up to 240 zones, each with one more zone added that has to be shortened. Two
  came off worse: a crowded one lost a zone, and the other is in question 3.
- 800 parks at the edges of the limits, with runs and soaks of up to 1,440 minutes, steps and delays
  of 60, and tolerances of 0 to 100. All passed test/replay.py's check.
- 300 sheets rewritten with decimal flows, a blank `soak` and `max_gap`, and shuffled rows and
  columns. Each gave the same plan as before.
- 10,000 damaged files, and about 55 odd cells and options. Nothing panicked.
- Times, four parks at once. One controller with 99 valves and 32 programs took 83 seconds. Parks of
  240 zones took 5 to 76, or about 120 when crowded, with long drip runs and 60 zones' own hours.

### For the owner to decide
Each of these was seen, and is either described already or not ruled out.
1. **Should a note that swallows a zone's row be refused?** In a file typed by hand, with a last
   column of `notes`, two ditto marks make one quoted cell, which is lawful CSV:

       Lawn,Gate,1,50,Mon Thu,05:00,10,10,30,,sprays
       Bed,Gate,2,50,Mon Thu,05:10,10,10,30,,"
       Pots,Gate,3,50,Mon Thu,05:20,10,10,30,,"

   It prints "Placed 2 of 2 zones" and exits with 0. Pots gets no water, and is never mentioned.
2. **Should a zone be told when its blank `soak` is the obstacle?** Take a lawn with 10 min on Mon Thu
   at `23:30 00:15`, and a `max_run` of 10. Both starts are read as the same calendar day's, so a blank
   `soak` becomes 1,385 min, where the gardener would mean 35. With `--hours "Mon Thu 04:00-08:00"`
   it's left dry, and the permitted hours are blamed. With `22:30 23:15` it's placed. The example's
   Fern border is left dry in the same way by `--hours 19:00-06:00`, since its soak becomes 716 min.
3. **Is it all right that one small zone can cost many others water?** This is question 5 above, on a
   larger scale. Take `usual_park(random.Random(2), 10, 24, 200)` from test/replay.py, with
   `Controller(4, 6, 240, 15, 2)` throughout and a tolerance of 20. All 240 zones fit at full length,
   using 54% of what the supply could give in those hours. Add the controller `C10,1,1,240,1,0,1` and
   the zone `Z240,C10,1,1,daily,07:00,32,32,30,1,07:00-07:30`, which draws 1 L/min. Then 16 of the
   other zones' runs are cut, by up to 20%. Yet the first plan, with 30 min at 07:00 added for the new
   zone, keeps every rule. README.md allows for such a miss "when time is short".
