// Searches for the programs that place the most zones, and then change them least. It starts with
// a greedy plan, and keeps rebuilding a few controllers' programs around the rest.
import random { Rng }
import ./choices { Menu }
import ./grouping { Recipe }
import ./plan { Plan }
import ./program { Program }
import ./site { Site }
import ./timetable { Timetable }
import ./timing { Rhythm }
import ./variation

// The effort and the seed are fixed, so that the same input always gives the same settings.
const rounds_per_zone = 100
const seed = 1

// One controller's programs. `left_out` only counts the zones that could fit on their own.
data Proposal { recipe: Recipe, programs: List<Program>, left_out: Int, change: Int }

// The timetable has every proposal's runs booked.
type Draft { timetable: Timetable, proposals: List<Proposal> }

pub fn plan_for(site: Site) -> Plan {
  menus = choices.menus(site)
  var rng = random.new(seed), draft = Draft(site, menus)
  draft.refine(menus, edit rng)

  programs = draft.proposals.map(proposal => proposal.programs)
  Plan.checked(site, programs) catch rule { panic("the search broke a rule: {rule.name}") }
}

fn Draft.new(site: Site, menus: [Menu]) -> Draft {
  var timetable = Timetable(site)
  proposals = menus.map(menu => propose(grouping.first_recipe(menu), menu, edit timetable))
  Draft { timetable, proposals }
}

// Follows a recipe, and books the programs that come of it.
fn propose(take recipe: Recipe, menu: Menu, edit timetable: Timetable) -> Proposal {
  zones = menu.controller.zones
  programs = recipe.programs(menu, timetable)
  var change = 0
  for program in programs {
    timetable.book(program.runs(zones))
    change += timing.drift(zones, program.minutes, program.starts)
    for zone in recipe.order.filter(zone => program.waters(zone)) {
      change += menu.choice(Rhythm.of(program), zone)?.cost else panic("it came from the menu")
    }
  }

  left_out = recipe.order.size - programs.sum(program => program.zone_count())
  Proposal { recipe, programs, left_out, change }
}

// Lower is better.
fn score(proposals: [Proposal]) -> (Int, Int) {
  (proposals.sum(proposal => proposal.left_out), proposals.sum(proposal => proposal.change))
}

fn Draft.rounds(self) -> Int {
  rounds_per_zone * @proposals.sum(proposal => proposal.recipe.order.size)
}

fn Draft.refine(edit self, menus: [Menu], edit rng: Rng) {
  for _ in 0..@rounds() {
    if score(@proposals) == (0, 0) { return }
    @try_change(menus, edit rng, (before, after) => score(after) <= score(before))
  }
}

// Rebuilds up to three controllers from varied recipes, and keeps the result if it's acceptable.
fn Draft.try_change(
  edit self,
  menus: [Menu],
  edit rng: Rng,
  is_acceptable: fn([Proposal], [Proposal]) -> Bool,
) {
  chosen = rng.sample(List.filled_by(menus.size, at => at), rng.between(1, 3))
  before = chosen.map(at => @proposals[at])
  var timetable = copy @timetable
  for at in chosen {
    for program in @proposals[at].programs {
      timetable.release(program.runs(menus[at].controller.zones))
    }
  }

  varied = chosen[rng.below(chosen.size)]
  after = chosen.map(at => {
    var recipe = @proposals[at].recipe
    if at == varied { variation.vary(edit recipe, menus[at], edit rng) }
    while rng.chance(0.3) { variation.vary(edit recipe, menus[at], edit rng) }
    propose(recipe, menus[at], edit timetable)
  })

  if not is_acceptable(before, after) { return }

  @timetable = timetable
  for position, at in chosen { @proposals[at] = after[position] }
}
