// Works back from a series' weakest point, to find what each tube must be like if the points after
// it are to be made from it. Only this way round is it known how much of a standard to make, and
// how accurately. Each branch of the tree makes a run of consecutive points.

import ./costs { Work }
import ./floats { magnitude, rounding_error }
import ./links { Catalog, Grain, Link }
import ./pipettes { StrokeLimit }
import ./recipes { Fill }
import ./requests { Request, Target }
import ./units

// A tube that the series might use: a point's standard, or an intermediate that's made only if it's
// needed. Its branch begins with the request's target at `start`.
pub data Level { wanted: Target, start: Size, is_standard: Bool }

// One series' search, for the request's `targets[start..end]`.
pub data Search {
  start: Size,
  end: Size,
  levels: List<Level>,  // each may be made from those before it
  required: Set<Size>,  // the points that are met as target lines
}

// What it takes of a source to make the points up to `end`. Its whole range has to be from `low` to
// `high`, and it has to have `drawn` to spare.
pub data Need {
  end: Size,
  low: F64 = 0.0,
  high: F64 = F64.infinity(),
  drawn: Int = 0,
  work: Work = Work {},
}

fn Need.and_then(self, next: Need) -> Need {
  Need {
    end: next.end,
    low: max(@low, next.low),
    high: min(@high, next.high),
    drawn: @drawn + next.drawn,
    work: @work.plus(next.work),
  }
}

fn Level.kept_volume(self) -> Int {
  if @is_standard { @wanted.volume } else { 0 }
}

// Turns what's needed of a level's tube into what's needed of its source, if it's made by this
// link. Returns none if the link makes too little.
pub fn Need.through(self, link: Link, level: Level, limit: StrokeLimit) -> Need? {
  if link.usable < level.kept_volume() + @drawn { return none }
  long_runs = if link.has_long_run and limit is not :long { 1 } else { 0 }
  work = Work { long_runs, tubes: 1, effort: link.effort, strokes: link.fill.recipe.strokes() }
  Need {
    end: @end,
    low: @low / link.dilution.low,
    high: @high / link.dilution.high,
    drawn: link.dilution.drawn,
    work: @work.plus(work),
  }
}

// A tube, and all that are made from it.
pub data Branch { fill: Fill, target: Size?, children: List<Frozen<Branch>> }

// Some branches, and what they need of the source that they share.
pub data Demand { need: Need, branches: List<Frozen<Branch>> }

pub fn Demand.branch(self, link: Link, level: Level) -> Frozen<Branch> {
  target: Size? = if level.is_standard { level.start } else { none }
  Frozen.of(Branch { fill: link.fill, target, children: @branches })
}

// Needs of the same class ask much the same of a tube.
data NeedClass { leeway: Int, volume: Int }

fn NeedClass.asks_no_more_than(self, other: NeedClass) -> Bool {
  @leeway >= other.leeway and @volume <= other.volume
}

// Demands that end at the same point, with the least work first. One is left out if an easier one
// asks no more of the tube.
type Rivals {
  demands: List<Demand> = [],
  classes: List<NeedClass> = [],

  // For each leeway, the need that last won against an offer. It nearly always beats the next too.
  last_winners: List<Winner?>,
}

// It beats any need with the same leeway that draws as much and is as much work.
data Winner { drawn: Int, work: Work }

fn Rivals.offer(edit self, need: Need, class: NeedClass, branches: fn() -> List<Frozen<Branch>>) {
  rank = need.work.rank()
  if @classes.find_where(rival => rival.asks_no_more_than(class)) is some(easiest) {
    rival = @demands[easiest].need
    if rival.work.rank() <= rank {
      @last_winners[class.leeway] = Winner { drawn: min(rival.drawn, need.drawn), work: rival.work }

      return
    }
  }

  place = @demands.partition_point(rival => rival.need.work.rank() <= rank)
  for at in reverse place..@demands.size {
    if class.asks_no_more_than(@classes[at]) {
      _ = @demands.remove(at)
      _ = @classes.remove(at)
    }
  }

  @demands.insert(place, Demand { need, branches: branches() })
  @classes.insert(place, class)
}

// The demands that one level's tube might meet.
type Shortlist {
  level: Level,
  grain: Grain,
  nominal: F64,
  tolerance: F64,
  least_spread: F64,
  most_spare: Int,
  by_end: List<Rivals>,  // counting from the level's start
}

fn Shortlist.new(request: Request, level: Level, end: Size, grain: Grain) -> Shortlist {
  nominal = F64(level.wanted.concentration)
  most_usable = request.tubes.map(tube => tube.capacity - tube.dead_volume).max() else 0
  no_rivals = Rivals { last_winners: List.filled(2 * grain.leeways + 1, none) }
  Shortlist {
    level,
    grain,
    nominal,
    tolerance: nominal * (units.fraction(level.wanted.tolerance) + rounding_error),
    least_spread: request.stock.strength().spread() - rounding_error,
    most_spare: most_usable - level.kept_volume(),
    by_end: List.filled(end - level.start + 1, no_rivals),
  }
}

fn Shortlist.offer(edit self, need: Need, branches: fn() -> List<Frozen<Branch>>) {
  if need.drawn > @most_spare { return }
  if need.high * (1.0 - @least_spread) < need.low * (1.0 + @least_spread) { return }

  share = min(@nominal - need.low, need.high - @nominal) / @tolerance
  leeways = @grain.leeways
  leeway = leeways + (share * F64(leeways)).to_int_clamped(-leeways, leeways)
  edit rivals = @by_end[need.end - @level.start]
  if rivals.last_winners[leeway] is some(winner)
      and winner.drawn <= need.drawn
      and winner.work.rank() <= need.work.rank() {
    return
  }

  volume = magnitude(F64(@level.wanted.volume + need.drawn), @grain.draws_per_decade)
  rivals.offer(need, NeedClass { leeway, volume }, branches)
}

fn Shortlist.ending_at(self, end: Size) -> List<Demand> { @by_end[end - @level.start].demands }

fn Shortlist.all(take self) -> List<Demand> {
  var demands = List<Demand>()
  for rivals in take @by_end { demands.append(rivals.demands) }
  demands
}

// A standard has to meet its own target, and an intermediate has nothing of its own to meet.
fn Level.own_need(self) -> Need {
  if not @is_standard { return Need { end: @start } }
  (low, high) = @wanted.allowed_range()
  Need { end: @start + 1, low: F64(low), high: F64(high) }
}

// Returns the single branches from `source` that begin with the point `start`. `known` has the
// demands on each of the levels after it.
fn Search.branches_from(
  self,
  request: Request,
  source: Level,
  start: Size,
  known: [List<Demand>],
  limit: StrokeLimit,
  edit catalog: Catalog,
) -> List<Demand> {
  var found = Shortlist(request, source, @end, catalog.grain)
  if not @required.has(start) {
    found.offer(Need { end: start + 1, work: Work { unmet: 1 } }, () => [])
  }

  for at, level in @levels {
    if level.start != start or known[at].is_empty() { continue }
    for link in catalog.between(request, source.wanted.concentration, level.wanted).value {
      for demand in known[at] {
        need = demand.need.through(link, level, limit) else continue
        found.offer(need, () => [demand.branch(link, level)])
      }
    }
  }

  found.all()
}

// Returns the demands that are worth making on each level's tube. The limit is passed only to meet
// a point.
pub fn Search.demands(
  self,
  request: Request,
  limit: StrokeLimit,
  edit catalog: Catalog,
) -> List<List<Demand>> {
  var known = List.filled(@levels.size, List<Demand>())
  for at, level in reverse @levels {
    var found = Shortlist(request, level, @end, catalog.grain)
    found.offer(level.own_need(), () => [])
    for next in level.own_need().end..@end {
      further = @branches_from(request, level, next, known, limit, edit catalog)
      for so_far in found.ending_at(next) {
        for more in further {
          found.offer(so_far.need.and_then(more.need), () => so_far.branches + more.branches)
        }
      }
    }

    known[at] = found.all().filter(demand => level.is_standard or demand.need.drawn > 0)
  }

  known
}
