// Makes small random changes to a recipe, for the planner to keep or throw away.
import random { Rng }
import ./choices { Menu }
import ./grouping { Outline, Recipe }
import ./site { StartCount }
import ./timing { Aim, Rhythm }
import ./week { Days, day_minutes }

pub type Variation =
  | new_outline
  | two_new_outlines
  | near_rhythm
  | any_rhythm
  | aim
  | priority
  | order
  | squeeze

pub fn kinds(may_unsqueeze: Bool) -> List<Variation> {
  Variation.all.filter(kind => may_unsqueeze or kind is not :squeeze)
}

pub fn vary(edit recipe: Recipe, allowed: [Variation], menu: Menu, edit rng: Rng) {
  if recipe.outlines.is_empty() { return }

  slot = rng.below(recipe.outlines.size)
  match pick(allowed, edit rng) {
    :new_outline => replace_outlines(edit recipe, 1, menu, edit rng)
    :two_new_outlines => replace_outlines(edit recipe, min(2, recipe.outlines.size), menu, edit rng)
    :near_rhythm => {
      // Borrowing from another outline lets a crowded program spill over onto the days between.
      model = recipe.outlines[if rng.chance(0.7) { slot } else { rng.below(recipe.outlines.size) }]
      usable = neighbours(model.rhythm).filter(rhythm => menu.choices.has(rhythm))
      if rng.choice(usable) is some(rhythm) { recipe.outlines[slot].rhythm = rhythm }
    }
    :any_rhythm => {
      lead = pick(recipe.order, edit rng)
      recipe.outlines[slot].rhythm = pick(menu.rhythms(lead), edit rng)
    }
    :aim => recipe.outlines[slot].aim = if rng.chance(0.5) { :old_times } else { packed(edit rng) }
    :priority => recipe.outlines.swap(0, slot)
    :order => rng.shuffle(edit recipe.order)
    :squeeze => recipe.outlines[slot].is_squeezed = not recipe.outlines[slot].is_squeezed
  }
}

fn packed(edit rng: Rng) -> Aim { :packed_near(rng.below(day_minutes)) }

fn replace_outlines(edit recipe: Recipe, count: Int, menu: Menu, edit rng: Rng) {
  for _ in 0..count { _ = recipe.outlines.remove(rng.below(recipe.outlines.size)) }
  for _ in 0..count {
    recipe.outlines.push(grouping.best_outline(menu, recipe.outlines, pick(recipe.order, edit rng)))
  }
}

// The rhythms with one start or one day more or fewer, or with all their days moved along.
fn neighbours(rhythm: Rhythm) -> List<Rhythm> {
  other_counts = [rhythm.starts - 1, rhythm.starts + 1].filter_map(count => StartCount.of(count))
  other_counts.map(starts => Rhythm { ..rhythm, starts })
    + rhythm.days.neighbours().map(days => Rhythm { ..rhythm, days })
}

fn pick<T: Copy>(items: [T], edit rng: Rng) -> T {
  rng.choice(items) else panic("there's a choice")
}
