// The ways to make one tube from another in a single step, in every size. A series has to choose
// among them, since a larger tube has more to give and is usually more accurate.

import ./floats { magnitude, rounding_error }
import ./mixing { Dilution }
import ./pipettes { Kit }
import ./recipes { Fill }
import ./requests { Request, Target }
import ./units

// A fill, with all that the search asks about it worked out once.
pub data Link {
  fill: Fill,
  dilution: Dilution,
  usable: Int,  // the least that can be pipetted out again
  miss: F64,    // how far this step alone may be from what's wanted, as a fraction
  effort: F64,
  has_long_run: Bool,
}

// How finely a series' search tells volumes and ranges apart. Each total that it tries is more than
// the one before by one part in `total_parts`.
pub table Grain | total_parts: Int | sizes_per_decade: F64 | draws_per_decade: F64 | leeways: Int {
  fine          | 12               | 30.0                  | 30.0                  | 40
  coarse        | 6                | 15.0                  | 10.0                  | 20
}

// Returns the total volumes to aim at. They're closer together just above what a tube needs, and
// just below what it holds.
fn link_totals(request: Request, volume: Int, grain: Grain) -> List<Int> {
  var totals = List<Int>(), total = volume
  while request.tubes.any(tube => total <= tube.capacity) {
    totals.push(total)
    total += total.ceil_div(grain.total_parts)
  }

  for tube in request.tubes {
    needed = volume + tube.dead_volume
    for percent in [0, 1, 2, 4] {
      for near in [needed + needed * percent / 100, tube.capacity - tube.capacity * percent / 100] {
        if needed <= near <= tube.capacity { totals.push_unique(near) }
      }
    }
  }

  totals
}

// Of the links that are about the same size, the best in each of these is kept.
type Merit = accuracy | ease

fn Link.cost(self, merit: Merit) -> F64 {
  match merit {
    :accuracy => @miss + 0.0002 * F64(@fill.recipe.strokes())
    :ease => @effort
  }
}

// Returns links from a source at that concentration, which each make at least the wanted volume and
// would be within tolerance if the source were exact.
fn between(request: Request, source: i128, wanted: Target, grain: Grain) -> List<Link> {
  kit = Kit { pipettes: request.pipettes, limit: :long }
  ratio = F64(wanted.concentration) / F64(source)
  var best = Map<(Int, Int, Bool, Merit), Link>()
  for total in link_totals(request, wanted.volume, grain) {
    recipes.each_recipe_near(kit, total, source, wanted.concentration, recipe => {
      dilution = recipe.dilution()
      miss = max(1.0 - dilution.low / ratio, dilution.high / ratio - 1.0)
      if miss > units.fraction(wanted.tolerance) + rounding_error { return }

      has_long_run = recipe.has_long_run(request.pipettes)
      for fill in recipes.fills_of(recipe, request.tubes, wanted.volume) {
        (usable, effort) = (fill.usable(), fill.effort(miss))
        link = Link { fill, dilution, usable, miss, effort, has_long_run }
        size = magnitude(F64(usable), grain.sizes_per_decade)
        for merit in Merit.all {
          kind = (size, fill.tube.dead_volume, has_long_run, merit)
          if best.get(kind) is not some(rival) or link.cost(merit) < rival.cost(merit) {
            best[kind] = link
          }
        }
      }
    })
  }

  var links = best.values().sorted_by(link => link.usable)
  links.dedup()
  links
}

// Remembers links by the ratio that they're for, since most pairs of tubes in a series have the
// same ratio as another pair.
pub type Catalog {
  pub readonly grain: Grain,
  known: Map<(Int, Int, units.Share), Frozen<List<Link>>>,
}

pub fn Catalog.new(grain: Grain) -> Catalog { Catalog { grain, known: Map() } }

pub fn Catalog.between(
  edit self,
  request: Request,
  source: i128,
  wanted: Target,
) -> Frozen<List<Link>> {
  // Points are rounded, so ratios that are within about 0.01% count as the same.
  ratio = magnitude(F64(source) / F64(wanted.concentration), 40_000.0)
  @known.get_or_insert_by(
    (ratio, wanted.volume, wanted.tolerance),
    () => Frozen.of(between(request, source, wanted, @grain)),
  )
}
