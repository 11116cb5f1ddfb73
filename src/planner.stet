// Searches for the programs that place the most zones, and then change them least. It starts with
// a greedy plan, and keeps rebuilding a few controllers' programs around the rest. If that leaves
// zones out, it tries bigger changes, and then shorter runs.
//
// The search doesn't try everything, so once its plan has been checked, three passes make up for
// what it missed. They repeat until none finds anything, and each change is checked again.
// - top_up.stet gives minutes back to any run that's shorter than it has to be.
// - spare.stet gives a spare program to a zone that was left out.
// - join.stet adds such a zone to a program that's in use, if no spare one would do.
import random { Rng }
import ./choices { Menu }
import ./cost { Cost }
import ./grouping { Recipe }
import ./join
import ./plan { Plan }
import ./program { Program, Run, runs_of }
import ./site { Site }
import ./spare
import ./timetable { Timetable }
import ./timing { Aim, Rhythm }
import ./top_up
import ./variation

// The effort and the seed are fixed, so that the same input always gives the same settings.
const rounds_per_zone = 100
const seed = 1

// Even two zones may have just one fit among hundreds of rhythms.
const min_rounds_when_crowded = 5_000

// One controller's programs, in a slot for each of the recipe's outlines.
data Proposal {
  recipe: Recipe,
  slots: List<Program?>,
  left_out: Int,  // It only counts zones that have a choice, alone or by following a valve.
  cost: Cost,
}

// The timetable has every proposal's runs booked.
type Draft { timetable: Timetable, proposals: List<Proposal> }

// Placing more zones comes first at every stage of the search.
type Stage =
  | full_length  // Every run has its closest length, and the least change wins.
  | making_room  // Any change will do. Runs stay at the menu's shortest, so that savings add up.
  | giving_back  // Runs grow where there's room. The least cut wins, and then the least change.

pub fn plan_for(site: Site) -> Plan {
  claim result.site == site
  claim top_up.is_full(site, result.programs)
  claim join.is_complete(site, result.programs)

  menus = choices.menus(site)
  var rng = random.new(seed), draft = Draft(site, menus, :old_times)
  draft.refine(menus, :full_length, draft.rounds(), edit rng)
  draft.rearrange(menus)
  if draft.with_shorter_runs(site, edit rng) is some(fuller) { draft = fuller }

  programs = draft.proposals.map(proposal => proposal.programs())
  found = Plan.checked(site, programs) catch rule { panic("the search broke a rule: {rule.name}") }
  var plan = top_up.topped_up(found)
  while (spare.with_another_program(plan) else join.with_another_zone(plan)) is some(fuller) {
    plan = top_up.topped_up(fuller)
  }

  plan
}

// Moves zones about at any cost, and keeps the result only if that places more. It has its own
// generator, so that finding nothing has no effect on the rest of the search.
fn Draft.rearrange(edit self, menus: [Menu]) {
  var rng = random.new(seed)
  placed = @placed()
  @place_more(menus, min_rounds_when_crowded, edit rng)
  if @placed() > placed {
    @refine(menus, :full_length, max(@rounds(), min_rounds_when_crowded), edit rng)
  }
}

// Cuts every run to its shortest, places what it can, and then gives back the minutes that fit.
// Returns none unless that places more zones.
fn Draft.with_shorter_runs(self, site: Site, edit rng: Rng) -> Draft? {
  if @placed() == site.controllers.sum(controller => controller.zones.size) { return none }

  menus = choices.menus(site, :closest_or_shorter)
  if not menus.any(menu => menu.has_shorter_runs()) { return none }

  // The gaps that squeezing leaves may be too scattered to use, so also try starting with none.
  var draft = @squeezed(menus)
  packed = Draft(site, menus, :packed_near(site.hours[0].opens))
  if packed.placed() > draft.placed() { draft = packed }

  rounds = max(draft.rounds(), min_rounds_when_crowded)
  draft.place_more(menus, rounds, edit rng)
  if draft.placed() <= @placed() { return none }

  draft.lengthen_all(menus)
  draft.refine(menus, :giving_back, rounds, edit rng)
  draft.lengthen_all(menus)  // Rebuilding one controller may have made room for another.
  draft
}

fn Draft.new(site: Site, menus: [Menu], aim: Aim) -> Draft {
  var timetable = Timetable(site)
  proposals = menus.map(menu => {
    var recipe = grouping.first_recipe(menu)
    for edit outline in recipe.outlines { outline.aim = aim }
    propose(recipe, [], menu, edit timetable)
  })

  Draft { timetable, proposals }
}

// Shortens each controller's runs in turn, and adds any zones that then fit.
fn Draft.squeezed(self, menus: [Menu]) -> Draft {
  var timetable = @timetable
  proposals = List.filled_by(menus.size, at => {
    timetable.release(@proposals[at].runs(menus[at]))
    var recipe = @proposals[at].recipe
    slots = recipe.squeezed(@proposals[at].slots, menus[at], timetable)
    recipe.widen(menus[at])
    propose(recipe, slots, menus[at], edit timetable)
  })

  Draft { timetable, proposals }
}

// Follows a recipe, adding to any slots that are kept, and books the programs that come of it.
fn propose(
  take recipe: Recipe,
  take kept: List<Program?>,
  menu: Menu,
  edit timetable: Timetable,
) -> Proposal {
  slots = recipe.filled(kept, menu, timetable)
  proposal = Proposal(recipe, slots, menu)
  timetable.book(proposal.runs(menu))
  proposal
}

fn Proposal.new(take recipe: Recipe, take slots: List<Program?>, menu: Menu) -> Proposal {
  var left_out = recipe.order.size, cost = Cost {}
  for slot in slots {
    program = slot else continue
    left_out -= program.zone_count()
    cost.add(Cost.of(program, menu))
  }

  Proposal { recipe, slots, left_out, cost }
}

fn Proposal.programs(self) -> List<Program> { @slots.filter_map(slot => slot) }

fn Proposal.runs(self, menu: Menu) -> List<Run> { runs_of(@programs(), menu.controller.zones) }

fn Proposal.weekly_minutes(self) -> Int {
  @programs().sum(program => program.minutes.sum(length => Int(length)) * program.weekly_cycles())
}

fn Draft.candidates(self) -> Int { @proposals.sum(proposal => proposal.recipe.order.size) }

fn Draft.placed(self) -> Int {
  @candidates() - @proposals.sum(proposal => proposal.left_out)
}

fn Draft.rounds(self) -> Int { rounds_per_zone * @candidates() }

// Wanders among drafts that place as many zones, and only keeps one that places more.
fn Draft.place_more(edit self, menus: [Menu], rounds: Int, edit rng: Rng) {
  var trial = copy self
  for _ in 0..rounds {
    if @placed() == @candidates() { return }
    trial.try_change(menus, :making_room, edit rng)
    if trial.placed() > @placed() { self = copy trial }
  }
}

fn Draft.refine(edit self, menus: [Menu], stage: Stage, rounds: Int, edit rng: Rng) {
  for _ in 0..rounds {
    if @proposals.all(each => each.left_out == 0 and each.cost == Cost {}) { return }
    @try_change(menus, stage, edit rng)
  }
}

// Rebuilds up to three controllers from varied recipes, and keeps the result unless it's worse.
fn Draft.try_change(edit self, menus: [Menu], stage: Stage, edit rng: Rng) {
  chosen = rng.sample(List.filled_by(menus.size, at => at), rng.between(1, 3))
  before = chosen.map(at => @proposals[at])
  var timetable = copy @timetable
  for at in chosen { timetable.release(@proposals[at].runs(menus[at])) }

  kinds = variation.kinds(may_unsqueeze: stage is :giving_back)
  varied = chosen[rng.below(chosen.size)]
  var after = chosen.map(at => {
    var recipe = @proposals[at].recipe
    if at == varied { variation.vary(edit recipe, kinds, menus[at], edit rng) }
    while rng.chance(0.3) { variation.vary(edit recipe, kinds, menus[at], edit rng) }
    propose(recipe, [], menus[at], edit timetable)
  })

  zones_lost = rise(before, after, proposal => proposal.left_out)
  if zones_lost > 0 { return }
  if stage is :giving_back { lengthen(edit after, chosen, menus, edit timetable) }
  if stage is not :making_room and zones_lost == 0 and not is_as_gentle(before, after) { return }

  @timetable = timetable
  for position, at in chosen { @proposals[at] = after[position] }
}

// A smaller cut is worth more change only if it gives more water. Otherwise a cut could be hidden
// by splitting the run into more starts, whose closest length rounds down.
fn is_as_gentle(before: [Proposal], after: [Proposal]) -> Bool {
  extra_cut = rise(before, after, proposal => proposal.cost.cut)
  if extra_cut < 0 and rise(before, after, each => each.weekly_minutes()) > 0 { return true }
  extra_cut <= 0 and rise(before, after, proposal => proposal.cost.change) <= 0
}

fn rise(before: [Proposal], after: [Proposal], measure: fn(Proposal) -> Int) -> Int {
  after.sum(proposal => measure(proposal)) - before.sum(proposal => measure(proposal))
}

fn Draft.lengthen_all(edit self, menus: [Menu]) {
  lengthen(edit @proposals, List.filled_by(menus.size, at => at), menus, edit @timetable)
}

// Gives minutes back to shortened runs, until none has room for another. The proposals are those of
// the `chosen` controllers, and are booked.
fn lengthen(
  edit proposals: List<Proposal>,
  chosen: [Int],
  menus: [Menu],
  edit timetable: Timetable,
) {
  var has_grown = true
  while has_grown {
    has_grown = false
    for position, at in chosen {
      edit proposal = proposals[position]
      if proposal.cost.cut == 0 { continue }

      timetable.release(proposal.runs(menus[at]))
      if proposal.recipe.lengthen(edit proposal.slots, menus[at], timetable) {
        proposal = Proposal(proposal.recipe, proposal.slots, menus[at])
        has_grown = true
      }

      timetable.book(proposal.runs(menus[at]))
    }
  }
}
