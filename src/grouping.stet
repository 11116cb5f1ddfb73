// Groups one controller's zones into programs, around what the other controllers have booked.
import ./choices { Choice, Menu, Spot }
import ./lead_in
import ./program { Program, RunLength }
import ./site { Controller, Zone }
import ./timetable { Headroom, Timetable }
import ./timing { Aim, Frame, Rhythm }
import ./week { ClockTime, Days }

// More than any one zone's change can cost, so that taking in a zone always comes first.
const cost_of_leaving_out = 1_000_000_000

// The outline of a program. It attracts the zones that would start near its `lead` zone. If
// `is_squeezed`, it takes them in at their shortest, and otherwise only those that fit in full.
pub data Outline { rhythm: Rhythm, lead: Size, aim: Aim = :old_times, is_squeezed: Bool = true }

// Earlier outlines get the first pick of times, and earlier zones in `order` the first pick of
// places.
pub data Recipe { outlines: List<Outline>, order: List<Size> }

// Keeps giving the worst served zone a program, until there are none left.
pub fn first_recipe(menu: Menu) -> Recipe {
  var order = List<Size>(), outlines = List<Outline>()
  for zone in 0..menu.controller.zones.size {
    if menu.has_choice(zone) { order.push(zone) }
  }

  var leads = List<Size>()
  for _ in 0..min(menu.controller.max_programs, order.size) {
    lead = order.max_by(zone => best_estimate(menu, outlines, zone)) else panic("there are zones")
    outlines.push(best_outline(menu, outlines, lead))
    leads.push(lead)
  }

  // The early outlines made compromises for zones that have since got programs of their own.
  for lead in leads {
    _ = outlines.remove(0)
    outlines.push(best_outline(menu, outlines, lead))
  }

  Recipe { outlines, order }
}

// Of the outlines that suit the `lead` zone, returns the one that does most for all the zones.
pub fn best_outline(menu: Menu, others: [Outline], lead: Size) -> Outline {
  zones = menu.controller.zones
  costs = List.filled_by(zones.size, zone => best_estimate(menu, others, zone))

  var best: Rhythm? = none, best_rank = (0, 0)
  for rhythm, row in menu.choices {
    lead_choice = row[lead] else continue
    spots = menu.spots[rhythm.days]
    start = lead_start(spots, zones, lead)
    var total = 0
    for zone, cost in costs {
      total += min(cost, cost_at(start, rhythm.days, row[zone], spots[zone]))
      if best is not none and total > best_rank.0 { break }  // No cost is negative.
    }

    if best is none or (total, lead_choice.cost) < best_rank {
      best = rhythm
      best_rank = (total, lead_choice.cost)
    }
  }

  Outline { rhythm: best else panic("the lead zone has a choice"), lead }
}

// Roughly what it would cost to put a zone in this program, whose times aren't known yet.
fn estimate(menu: Menu, outline: Outline, zone: Size) -> Int {
  spots = menu.spots[outline.rhythm.days]
  start = lead_start(spots, menu.controller.zones, outline.lead)
  cost_at(start, outline.rhythm.days, menu.choice(outline.rhythm, zone), spots[zone])
}

// An outline that has been varied may have days that don't suit its lead.
fn lead_start(spots: [Spot?], zones: [Zone], lead: Size) -> ClockTime {
  spots[lead]?.start else zones[lead].before.starts[0]
}

// Roughly what a zone's choice would cost, if it had to move on from its own spot to this start.
fn cost_at(start: ClockTime, days: Days, choice: Choice?, spot: Spot?) -> Int {
  (some(chosen), some(own)) = (choice, spot) else return cost_of_leaving_out
  apart = if days == week.daily {
    week.apart_on_clock(own.start, start)
  } else {
    (own.start - start).abs()
  }

  chosen.cost + own.drift + apart
}

fn best_estimate(menu: Menu, outlines: [Outline], zone: Size) -> Int {
  outlines.map(outline => estimate(menu, outline, zone)).min() else cost_of_leaving_out
}

// Takes in the zones that only this wider menu has a choice for, and gives them any spare programs.
pub fn Recipe.widen(edit self, menu: Menu) {
  for zone in 0..menu.controller.zones.size {
    if @order.has(zone) or not menu.has_choice(zone) { continue }
    @order.push(zone)
    if @outlines.size < menu.controller.max_programs {
      @outlines.push(best_outline(menu, @outlines, zone))
    }
  }
}

// Puts each zone that has no program in the one that suits it best, or failing that in any that has
// room. Returns a slot for each outline, which is empty if no zone went there.
pub fn Recipe.filled(
  self,
  take slots: List<Program?>,
  menu: Menu,
  others: Timetable,
) -> List<Program?> {
  favourites = List.filled_by(menu.controller.zones.size, zone => {
    @outlines.find_min_by(outline => estimate(menu, outline, zone))
  })

  slots.grow_to(@outlines.size, none)
  for is_favourite in [true, false] {
    for slot, outline in @outlines {
      waiting = @order.filter(zone => {
        (favourites[zone] == slot) == is_favourite
          and not slots.any(each => each is some(program) and program.waters(zone))
      })

      fill(edit slots, slot, outline, waiting, menu, others)
    }
  }

  slots
}

// Adds as many of the waiting zones as fit to one program, and then chooses its times again.
fn fill(
  edit slots: List<Program?>,
  slot: Size,
  outline: Outline,
  waiting: [Size],
  menu: Menu,
  others: Timetable,
) {
  joiners =
    waiting.filter_map(zone => menu.choice(outline.rhythm, zone).map(choice => (zone, choice)))
  if joiners.is_empty() { return }

  room = room_for(slots, slot, outline.rhythm.days, menu.controller, others)
  frame = Frame(room, outline.rhythm, menu.controller)
  var minutes: List<RunLength> = copy slots[slot]?.minutes else List.filled(frame.zones.size, 0)
  var has_grown = false
  for (zone, choice) in joiners {
    minutes[zone] = if outline.is_squeezed { choice.shortest } else { choice.minutes }
    if frame.fits(minutes) {
      has_grown = true
    } else if outline.is_squeezed
        and refitted(minutes, frame, menu, (_, _) => true) is some(other) {
      minutes = other
      has_grown = true
    } else {
      minutes[zone] = 0
    }
  }

  if has_grown {
    slots[slot] = frame.schedule(minutes, outline.aim) else panic("these zones fit")
  }
}

// Changing a run's length may move a later valve out of its own hours. This looks for `allowed`
// lengths with which all the same zones fit, if any of them has such hours.
fn refitted(
  minutes: [RunLength],
  frame: Frame,
  menu: Menu,
  allowed: fn(Size, RunLength) -> Bool,
) -> List<RunLength>? {
  zones = frame.zones
  if not (any at in 0..zones.size { minutes[at] > 0 and zones[at].own_hours is not none }) {
    return none
  }

  row = menu.choices[frame.rhythm]
  var options = List.filled(zones.size, List<RunLength>())
  for at, each in row {
    if minutes[at] > 0 and each is some(choice) {
      options[at] = choice.lengths(frame.limits).filter(length => allowed(at, length))
    }
  }

  if options.all(lengths => lengths.size <= 1) { return none }
  lead_in.lengths_that_fit(frame, options)
}

// Cuts every run to its shortest, without losing a zone.
pub fn Recipe.squeezed(
  self,
  take slots: List<Program?>,
  menu: Menu,
  others: Timetable,
) -> List<Program?> {
  for slot, outline in @outlines {
    program = slots[slot] else continue
    room = room_for(slots, slot, program.days, menu.controller, others)
    frame = Frame(room, outline.rhythm, menu.controller)
    shortest = menu.run_lengths(program, choice => choice.shortest)

    // This may not fit, since it brings later valves forward to where the flow could be taken.
    if frame.schedule(shortest, outline.aim) is some(shorter) { slots[slot] = shorter }
  }

  slots
}

// Gives shortened runs back the minutes that there's room for, and returns whether there were any.
pub fn Recipe.lengthen(self, edit slots: List<Program?>, menu: Menu, others: Timetable) -> Bool {
  var has_grown = false
  for slot, outline in @outlines {
    program = slots[slot] else continue
    closest = menu.run_lengths(program, choice => choice.minutes)
    if program.minutes == closest { continue }

    room = room_for(slots, slot, program.days, menu.controller, others)
    frame = Frame(room, outline.rhythm, menu.controller)
    var minutes = frame.lengthened(program.minutes, closest)
    if minutes == program.minutes { minutes = grown_at_once(program, frame, menu) else continue }

    slots[slot] = frame.schedule(minutes, outline.aim) else panic("these lengths fit")
    has_grown = true
  }

  has_grown
}

// Runs ahead of a valve with its own hours may only be able to grow by a whole `start_step` between
// them, and not a minute at a time.
fn grown_at_once(program: Program, frame: Frame, menu: Menu) -> List<RunLength>? {
  had = program.minutes
  for zone, closest in menu.run_lengths(program, choice => choice.minutes) {
    if had[zone] == closest { continue }
    longer = refitted(had, frame, menu, (at, length) => {
      if at == zone { length > had[at] } else { length >= had[at] }
    })

    if longer is not none { return longer }
  }

  none
}

// What's left for one program by the other controllers, and by its own controller's other programs.
fn room_for(
  slots: [Program?],
  slot: Size,
  days: Days,
  controller: Controller,
  others: Timetable,
) -> Headroom {
  var timetable = copy others
  for at, each in slots {
    if at != slot and each is some(program) {
      timetable.close(program.runs(controller.zones), controller.limits.delay)
    }
  }

  timetable.headroom(days)
}
