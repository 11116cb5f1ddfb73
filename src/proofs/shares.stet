// Lemmas that lead from the whole site's valves and flow to one controller's, and one valve's.
import /src/program { Program }
import /src/rules
import /src/site { Controller, Zone }

// A valve that's open counts among its controller's, and so does its flow.
pub proof fn open_valve_counts(programs: [Program], slot: Int, zones: [Zone], zone: Int, now: Int) {
  require 0 <= slot < programs.size, 0 <= zone < zones.size
  claim if programs[slot].times_open(zone, now) > 0 {
    rules.valves_open(programs, now) > 0
      and zones[zone].flow.units <= programs.sum(program => program.draw(zones, now))
  }

  own = programs[slot]
  if own.times_open(zone, now) > 0 {
    prove zone < own.minutes.size
    within_sum(range_list(0, own.minutes.size).map(at => own.times_open(at, now)), zone)
    within_sum(
      range_list(0, zones.size).map(at => own.times_open(at, now) * zones[at].flow.units),
      zone,
    )
    within_sum(programs.map(program => program.valves_open(now)), slot)
    within_sum(programs.map(program => program.draw(zones, now)), slot)
  }
}

proof fn within_sum(terms: [Int], at: Int) {
  require 0 <= at < terms.size, every term in terms { term >= 0 }
  claim terms[at] <= terms.sum()
}

// The site's draw is that of one controller, and that of the others.
pub proof fn draw_splits(
  controllers: [Controller],
  programs: [List<Program>],
  at: Int,
  own: List<Program>,
  now: Int,
) {
  require 0 <= at < controllers.size, programs.size == controllers.size

  spec all = programs.with_item_at(at, own)
  spec others = programs.with_item_at(at, [])
  claim rules.total_draw(controllers, all, now)
    == rules.total_draw(controllers, others, now)
      + own.sum(program => program.draw(controllers[at].zones, now))

  sum_differs_at(
    range_list(0, controllers.size),
    at,
    each => (all.get(each) else []).sum(program => program.draw(controllers[each].zones, now)),
    each => (others.get(each) else []).sum(program => program.draw(controllers[each].zones, now)),
  )
}
