// What a program costs its zones. The search and the passes after it all measure that here.
import ./choices { Choice, Menu }
import ./program { Program }
import ./site { Zone }
import ./timing { Rhythm, drift }

pub data Cost {
  cut: Int = 0,     // How many minutes a week the runs are below their closest lengths.
  change: Int = 0,  // What the zones' choices cost, and how far their runs have moved.
}

// The least cut comes first, and then the least change.
pub Cost is Ordered

pub fn Cost.add(edit self, other: Cost) {
  @cut += other.cut
  @change += other.change
}

// The whole cost of a program that was made from this menu.
pub fn Cost.of(program: Program, menu: Menu) -> Cost {
  var cost = Cost { change: drift(program, menu.controller.zones) }
  for zone, choice in menu.choices[Rhythm.of(program)] {
    if not program.waters(zone) { continue }
    cost.add(Cost.of_choice(zone, choice else panic("it came from the menu"), program))
  }

  cost
}

// How much more the program costs than it would without this zone, which also moves later valves.
pub fn Cost.added_by(zone: Size, choice: Choice, program: Program, zones: [Zone]) -> Cost {
  var without = copy program
  without.minutes[zone] = 0

  var cost = Cost.of_choice(zone, choice, program)
  cost.change += drift(program, zones) - drift(without, zones)
  cost
}

// The part of one zone's cost that doesn't depend on the times.
fn Cost.of_choice(zone: Size, choice: Choice, program: Program) -> Cost {
  cut = (choice.minutes - program.minutes[zone]) * program.weekly_cycles()
  Cost { cut, change: choice.cost }
}
