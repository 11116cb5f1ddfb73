# rewater

rewater is for gardeners who are replacing their irrigation controllers. Today every lawn and bed,
or *zone*, has its own watering schedule. A new controller offers only a few *programs*, and all the
zones in a program share its days and start times.

You give rewater one sheet of your zones and another of your new controllers. It groups zones that
can share a program, uses repeated starts to keep their soaking pauses, and adjusts run lengths to
match their weekly water. It prints any zones that don't fit and why, the settings to key into each
controller, and what changes for every zone.

## Running it

The folder example/ has both sheets for a small park. example/controllers.csv says how many programs
each new controller has, how many start times a program can have, and how long a run can be:

    controller,programs,starts,max_minutes
    Gatehouse,3,4,240
    Courtyard,2,4,240

example/zones.csv has a row for each of 12 zones. Here are three of them:

    zone,controller,valve,flow,days,starts,minutes,max_run,soak,max_gap
    Entrance lawn,Gatehouse,1,65,Mon Wed Fri,04:30 05:15,12,12,30,
    Road verge,Gatehouse,2,48,Tue Thu Sat,05:00,20,15,30,
    Events field,Courtyard,6,130,Sun,04:00,45,25,40,

So the road verge is on the Gatehouse's valve 2, and draws 48 litres a minute. Until now it has had
20 minutes at 05:00, three days a week. Water runs off it after 15 minutes, and it needs 30 minutes
to soak between runs. [The two sheets](#the-two-sheets) explains every column.

In this folder, build the program once, and then run it:

    stet release -o out/rewater
    out/rewater example/zones.csv example/controllers.csv \
      --supply 100 --hours 18:00-07:30 --tolerance 10

- `--supply` is the flow that all the controllers share, in litres a minute.
- `--hours` is when watering is permitted. Repeat it for more windows, and put days in front to
  limit one, as in `--hours "Mon-Fri 19:00-06:00" --hours "Sat Sun 00:00-24:00"`. The days are those
  on which a window opens, so the first of those includes early Saturday but not early Monday.
- `--tolerance` is how many percent a zone's weekly minutes may go up or down.

Add `> plan.txt` to keep the output. It includes:

    ZONES THAT DON'T FIT, AND WILL GET NO WATER
      Events field (Courtyard, valve 6)
        It draws 130 L/min, and the supply gives 100.

    SETTINGS FOR Gatehouse
      Program A
        Days: Mon Thu Sat
        Starts: 04:38 05:20
        Valve 1  12 min  Entrance lawn
        Valve 2  10 min  Road verge
        Valve 3   6 min  Car park slope

    CHANGES ON Gatehouse
      Valve 2, Road verge: same water
        other days, more runs a day, begins 10 min earlier, last run 32 min later
        was  60 min a week  Tue Thu Sat  20 min at 05:00
        now  60 min a week  Mon Thu Sat  10 min at 04:50 05:32, soak 32 min

**This example exits with 1, because one zone doesn't fit.** The events field draws more than the
whole supply, so the command ends by saying `rewater: 1 zone didn't fit`. The settings for the other
11 zones are complete. With `--supply 130`, all 12 are placed.

The exit code is 0 if every zone is placed, 1 if some don't fit, 2 for a mistake in the input, and 3
if the output couldn't be written.

## Keying in the settings

At each start, a program runs its valves one after another, lowest number first. If the controller
has a `delay`, its settings begin with a line like `Delay between valves: 2 min`.

- The controllers take turns with the supply, so **key them all in from the same plan, keep their
  clocks together, and leave any seasonal adjustment at 100%.**
- **Key in the days that the settings give,** even for a zone that isn't said to have "other days".
  A small move across midnight can change them too.

## The two sheets

Both are CSV files whose first row has the headings. In Excel, save them as "CSV UTF-8", since no
other encoding is accepted. Columns that aren't listed here are ignored, so **check the spelling of
the optional headings.**

### Zones

| Column | What it holds |
|-|-|
| `zone` | Its name |
| `controller`, `valve` | Where it's wired on the new controllers |
| `flow` | Litres a minute, to two decimal places at most |
| `days` | Its old days, such as `Mon Wed Fri`, `Mon-Sat` or `daily` |
| `starts` | Its old times on each of those days, such as `05:00 05:40` |
| `minutes` | The length of each old run |
| `max_run` | The longest run that avoids runoff, in minutes |
| `soak` | The shortest pause between runs, in minutes. If it had several starts, blank keeps its shortest old pause |
| `max_gap` | The most days from one watering day to the next, so 1 means daily. Blank allows one more than it had |
| `own_hours` | Optional. The only times that it may be watered, such as `Mon-Fri 22:00-05:00; Sat Sun 19:00-07:00` |

Run lengths and soaks are whole minutes, from 1 to 1,440. Schedules are weekly, so "every second
day" has to be given as weekdays. Leave out the row of a zone that's turned off. A zone always stays
on the controller and valve that you give it.

### Controllers

| Column | What it holds |
|-|-|
| `controller` | Its name |
| `programs` | How many programs it has |
| `starts` | How many start times each program has |
| `max_minutes` | The longest run length that it accepts |
| `start_step` | Optional. Every start is a multiple of this many minutes from midnight, so 15 means the quarter hours. It has to divide 60, and the default is 1 |
| `delay` | Optional. The minutes that it pauses between valves, from 0 to 60. The default is 0 |
| `long_step` | Optional. A run of over 60 minutes is a multiple of this, though `max_run` and `max_minutes` needn't be. It has to divide 60, and the default is 1 |

For those last three, a missing column or a blank cell means the default.

## How far to trust it

**Any settings that it prints keep the rules.** They never draw more than the supply, water outside
the hours, run past a zone's runoff limit or cut a soak short. Every placed zone gets its weekly
minutes within the tolerance, and every other zone is listed. Each plan goes through a check before
it's printed, and that check is *proved*: the compiler has shown that it's right for every park.

**Reading your sheets, finding a good plan and describing the changes are only tested.** That
means that they have been tried on many parks. The plan may not be the best possible, and a zone
that's left out might have fitted in another one. It can't tell whether your sheets match the garden.
[What's proved, in full](#whats-proved-in-full) has the details.

## The fine print

### What the search can miss, and how long it takes

The search places as many zones as it can, and then shortens and changes them as little as it can.
It doesn't try everything. When time is short, even among three or four zones, it may leave out one
that could have fitted, or shorten a run that other days or starts would have spared. It takes 10 to
15 seconds for 240 zones. If they don't fit at full length it takes 30 to 90, or more with a very
wide tolerance or many zones' own hours. The same input always gives the same plan.

### Run lengths

Of the lengths that its controller accepts, each run gets the one that comes closest to its zone's
weekly minutes, and a tie goes to the shorter. If that would leave a zone out, runs on any controller
are shortened within the tolerance, but only when that places more zones than the search could at
full length, and only as far as needed.

### Zones that don't fit

If a zone is left out and its `max_gap` rules out a program of its own, it's told the least that
would do. If none would, but only because of its controller's steps or delay, or of its own hours,
it's told that.

### Soaks, and starts near midnight

A soak is a minimum, so a new pause may be longer.

A day's starts, old or new, belong to one calendar day. So `23:30 00:15` on Mon Thu are nearly a day
apart: Monday's 00:15 comes first, and its 23:30 follows that night. A blank `soak` can thus keep a
pause of many hours, as it does for `06:30 18:30`. If such a zone doesn't fit its own hours or the
permitted ones, its reason gives that pause, and a shorter `soak` may place it.

### A zone's own hours

`own_hours` holds one or more windows with semicolons between them. Each is read as for `--hours`,
so its days are those on which it opens. A missing column or a blank cell means that the zone has
none. A cell that can't be read or has an empty window, as after a final semicolon, is refused.
- The zone is watered only when both its own hours and `--hours` allow. A run may end just as a
  window closes, and windows that touch or overlap count as one stretch.
- They go by when the zone's own valve is open. Its program may start earlier, and the other valves
  may run earlier or later. Its old schedule needn't have kept to them.
- Each zone that has them gets a line after "Permitted hours". If there's none, check the heading's
  spelling.

      Own hours for Cafe lawn (Gate, valve 2): daily 22:00-05:00.

### Delays between valves

A *cycle* is what a program does at one start: it runs each of its valves once.

In a cycle, each valve opens exactly `delay` minutes after the one before closes, whatever the
`start_step`. There's no pause before the first valve, or for one that isn't in the program. The
controller's next start, of any program, is at least `delay` minutes after the last valve closes. A
pause draws no water, so other controllers may use the supply during it, and it may fall outside the
permitted hours. It counts toward soaks.

### How moves are reported

A move across midnight is measured the short way, both in choosing the plan and in reporting it. A
zone's new runs are read as their own day's, the day before's or the day after's: whichever puts it
on its old days, and then is nearest its old times. The day before or after only counts if the zone
then begins under 720 minutes earlier or later. So Mon Thu at 23:50 to Tue Fri at 00:00 "begins 10
min later", Mon Thu at 05:00 to Tue Fri at 05:00 has "other days", and Mon Thu at 19:00 to Mon Thu at
05:00 "begins 840 min earlier".

A line of just "begins 10 min later" means that every run moved so. If a zone keeps its number of
runs a day, its line ends with "middle runs move" when the first and last move alike, or both stay,
and another doesn't do likewise. It ends with "last run stays" when the first moves and the last
doesn't.

### Headings and quote marks that are refused

If a sheet lacks one of its own optional columns, a heading that contains that column's name is
refused, such as `own hours` among the zones or `delay (min)` among the controllers. Only the letters
a to z are compared, whatever their capitals. If the real column is there, such a heading is ignored.
**So are other misspellings,** such as `own hrs` or `dealy`, so check the optional headings.

A quoted cell, such as a note, may span lines only if it holds fewer commas than separate the
headings: under 11 headings, at most 9. Otherwise the sheet is refused, since two ditto marks (`"`)
make just such a cell, and swallow the rows between them.

## What's proved, in full

The search only proposes a plan. **A check on every run** decides whether it's printed. The search
isn't proved to pass, and if it didn't, the command would stop with code 101 and print no settings.

**Proved of the check.** It passes exactly the settings that keep all these rules, for the whole
week, across midnight and from Sunday into Monday (src/rules.stet).
- The open valves on all the controllers together stay within the supply.
- No valve is open outside the permitted hours, or outside its zone's own hours if it has any.
- Each placed zone gets its weekly minutes within the tolerance, and waits no longer than its
  `max_gap`.
- No valve stays open past its runoff limit, or opens again before its soak is over.
- No controller is given more programs, starts or minutes than it has, two valves at once, or a zone
  in two programs. Each program has a start, its starts are in order, and its cycles end by the end
  of the next day.
- Every start is on its controller's `start_step`, and every run of over 60 minutes is a multiple of
  its `long_step`.
- No valve opens sooner than its controller's `delay` after any of that controller's valves closes.

**Proved of the output.**
- The SETTINGS sections are those of a checked plan for the site that was read. Every controller,
  delay, program, day, start, valve and run length is there, letter for letter, and no others.
- Every zone that's in no program is listed as not fitting, and no other zone is.
- Once the output is written, the exit code is 0 if every zone is placed, and 1 if not. It's never 0
  if the output couldn't be written.
- No run is left short if the next length that its controller accepts, with the same starts, would
  come closer to its weekly minutes and keep every rule.
- No zone is left out if it could join a printed program, at its closest length or a shorter one, and
  keep every rule with all other days, starts and run lengths as printed. Later valves may then open
  later.

**Proved of which reason a listed zone gets.** A zone *fits alone* if a program of its own could
water it and keep every rule with no other zones in the park, on any settings that its controller
accepts, including shorter runs. The reasons go by that, so **a zone that doesn't fit alone might
still fit after other valves, in a program other than those printed.** The search looks for such a
place, but can miss it.
- If a zone doesn't fit alone, the blame goes to its flow, its minutes, its `max_gap`, its
  controller's limits, its own hours or the permitted hours. If it fits alone, it never does.
- Its flow is blamed only if it's more than the supply. Its minutes are blamed only if they can't be
  matched on any days, even with no `long_step`.
- If it would fit alone with a larger `max_gap`, it's given the least that would do.
- If no `max_gap` would do, but one would with the default steps and delay, its controller's limits
  are blamed. They never are otherwise.
- If even that wouldn't do, its own hours are blamed only if dropping them as well would let it fit
  alone, and the permitted hours only if it wouldn't.
- A zone that fits alone is told that no time was found if a program is spare, or has days and a
  number of starts with which it would fit alone. Otherwise it's told that no program suits it.

**Proved of working out run lengths,** for a given number of runs a week.
- The full length comes closest to the weekly minutes, of those that the controller accepts up to a
  given limit. A tie goes to the shorter, and one is found whenever any is within the tolerance.
- The shortest length is the least that the zone, its controller and the tolerance allow.

**Where the proofs stop.** They begin once the files and options have been read, and they're about
runs of the command that finish. They take a controller to work as described above: one valve after
another, with exactly its `delay` between them, on a clock that agrees with the others. They also
take the supply's flow never to vary.

**Only tested:**
- Reading the files and the options, including `own_hours` and the defaults for a blank `soak`,
  `max_gap`, step or `delay`, and refusing a heading that's nearly right or a swallowed row.
- That the search finds a plan, how many zones it places, how little it changes them, and that it
  shortens runs only to place more.
- That the search works out each full length from the zone's own minutes and limits, and gives no
  run more than that.
- Which program a zone that the search missed joins, and at what length.
- That no zone is left out if a spare program could water it, with the other settings as printed.
- Every reason's words, and the numbers printed in them.
- The lines at the top of the output, and the CHANGES sections, including that a zone whose
  runs all move by one amount, under 12 hours, is told just that, and that no zone is told just that
  unless they all moved so.

The scripts in test/ and slow/ share no code with the program. They key the printed settings for
generated parks into simulated controllers, check every rule again, compare each zone's changes with
what its valve did, and try every schedule for each zone that's left out.

## Changing the program

NOTES.md has the rules that must always hold. Start reading at src/main.stet, which reads the sheets
(src/sheets.stet), searches for a plan (src/planner.stet) and prints it (src/report.stet). The check
is in src/plan.stet. It repeats some of the search's work on purpose, and so do the spec functions
and the Python model, so that one slip can't change both.

Each module's tests are beside it. Tests of the whole command are in src/main.tests and, by topic, in
src/command/. The scripts in test/ run the built program, and share the model in test/model/.
A change has to pass `stet prove --thorough`, and then `stet test --thorough --scripts`.
