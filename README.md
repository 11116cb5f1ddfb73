# rewater

Turns a separate watering schedule for every lawn and bed into the few shared programs that a
replacement controller offers. It groups compatible zones, uses repeated starts to keep their
soaking pauses, and adjusts run lengths to match their weekly water. It prints any zones that don't
fit and why, the settings for each controller, and every zone's changes.

## Running it

    stet release -o out/rewater
    out/rewater example/zones.csv example/controllers.csv \
      --supply 100 --hours 18:00-07:30 --tolerance 10

- `--supply` is the flow that all the controllers share, in litres a minute.
- `--hours` is when watering is permitted. Repeat it for more windows, and put days in front to
  limit one, as in `--hours "Mon-Fri 19:00-06:00" --hours "Sat Sun 00:00-24:00"`. The days are those
  on which a window opens, so the first of those includes early Saturday but not early Monday.
- `--tolerance` is how many percent a zone's weekly minutes may go up or down.

Add `> plan.txt` to keep the output. It includes:

    ZONES THAT DON'T FIT, AND WILL GET NO WATER
      Events field (Courtyard, valve 6)
        It draws 130 L/min, and the supply gives 100.

    SETTINGS FOR Gatehouse
      Program A
        Days: Mon Thu Sat
        Starts: 04:38 05:20
        Valve 1  12 min  Entrance lawn
        Valve 2  10 min  Road verge
        Valve 3   6 min  Car park slope

    CHANGES ON Gatehouse
      Valve 2, Road verge: same water
        other days, more runs a day, begins 10 min earlier, last run 32 min later
        was  60 min a week  Tue Thu Sat  20 min at 05:00
        now  60 min a week  Mon Thu Sat  10 min at 04:50 05:32, soak 32 min

At each start, a program runs its valves one after another, lowest number first. The controllers
take turns with the supply, so **key them all in from the same plan, keep their clocks together, and
leave any seasonal adjustment at 100%.**

Each run gets the length that comes closest to its zone's weekly minutes. If that would leave a zone
out, runs on any controller are shortened within the tolerance, but only when that places more
zones, and only as far as needed. A zone that's ruled out by its `max_gap` is told the least that
would do.

The exit code is 0 if every zone is placed, 1 if some don't fit, 2 for a mistake in the input, and 3
if the output couldn't be written.

## The two files

Both are CSV with a header, as a spreadsheet saves them. Other columns are ignored.

| Zones | |
|-|-|
| `zone` | Its name |
| `controller`, `valve` | Where it's wired on the new controllers |
| `flow` | Litres a minute, to two decimal places at most |
| `days` | Its old days, such as `Mon Wed Fri`, `Mon-Sat` or `daily` |
| `starts` | Its old times on each of those days, such as `05:00 05:40` |
| `minutes` | The length of each old run |
| `max_run` | The longest run that avoids runoff, in minutes |
| `soak` | The shortest pause between runs, in minutes. If it had several starts, blank keeps its shortest old pause |
| `max_gap` | The most days from one watering day to the next, so 1 means daily. Blank allows one more than it had |

| Controllers | |
|-|-|
| `controller` | Its name |
| `programs` | How many programs it has |
| `starts` | How many start times each program has |
| `max_minutes` | The longest run length that it accepts |

## How far to trust it

**Checked on every run,** before anything is printed, for the whole week: open valves stay within
the supply and the permitted hours; each placed zone gets its weekly minutes within the tolerance,
no run over its runoff limit, its soaking pause and no wait over its `max_gap`; and no controller is
given more than it offers, two valves at once, or a zone in two programs.

**Proved:**
- No plan can be made without passing that check, and run lengths that pass it keep the runoff
  limits and the tolerance.
- For a given number of runs, the chosen run length comes closest to the weekly minutes of all
  those within the limit, and one is found whenever any would do.
- The floor for shortening a run is the shortest length that the tolerance allows.
- Whether a window or a run covers a given minute is right across midnight and the end of the week.

**Only tested:** the rest of the check, counting days, reading the files, the search, how far runs
are shortened, the reasons for leaving a zone out, and the printed text. The scripts in test/ and
slow/ key the printed settings for generated parks into simulated controllers, and check every rule
again. They also check that no shortened run has room for one more minute, and try every schedule
for a zone that's said not to fit alone.

The search places as many zones as it can, and then shortens and changes them as little as it can.
It doesn't try everything, so when the hours are almost full it may leave out a zone that could have
fitted, or shorten a run that other days would have spared. It takes 5 to 10 seconds for 240 zones.
If they don't fit at full length it takes about 30, or a minute with a very wide tolerance. The same
input always gives the same plan.
