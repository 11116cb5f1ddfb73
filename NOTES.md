# Notes

## Open questions about the spec
- **Which zones are compatible?** The spec doesn't say how far a zone's days may move, and matching
  its weekly water alone could leave a daily seedbed dry for six days. So a zone may take any days
  that lengthen its longest wait between watering days by one day at most, unless its `max_gap`
  says otherwise.
- **How do the new controllers run a program?** We assume that each start runs the valves one at a
  time, in order of their numbers and with no delay, and that starts and run lengths can be set to
  any whole minute. A model that only starts on the quarter hour isn't catered for.
- **May a valve be in two programs?** We assume not. Allowing it could place a few more zones.
- **Is every old schedule weekly?** We assume so. "Every second day" has to be given as weekdays.
- **Is there one supply?** We assume that all the controllers share one, whose flow never varies.

## Rules that must always hold
1. Valves that are open together never draw more than the supply gives, whichever controllers they
   are on.
2. No valve is open outside the permitted hours.
3. Every placed zone gets its weekly minutes, within the tolerance.
4. No run is longer than the zone's runoff limit.
5. A zone always gets its soaking pause between two runs, and never waits too many days for water.
6. The settings can be keyed in as they are: no controller gets more programs, starts or minutes
   than it has, or has to run two valves at once.
7. No zone is lost. Each is in exactly one program, or is reported as not fitting.
