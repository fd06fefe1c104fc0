// The rice terraces on the far bank. They count the rain that lands on them, and hold none of it.
// Places and widths here are in percent of the window's width, so that they outlast a resize.

pub const ripe_drops = 300

// The ripe terraces stay for this many seconds after a harvest.
const festival = 5.0

// Where the terraces' middles are in each season, by turns. None is so near a side of the window
// that a cloud couldn't hang over it.
const layouts = [[25, 50, 75], [18, 40, 64], [33, 56, 80], [20, 44, 68], [36, 58, 80], [19, 42, 66]]

// How far a terrace reaches to each side of its middle.
pub type Reach = F64 where 0.0 <= it <= 10.0

// A terrace is as wide as an eighth of the longer side, or a fifth of the width if that's less.
pub fn reach_in(width: F64, height: F64) -> Reach {
  Reach.of(6.25 * max(1.0, height / width)) else 10.0
}

pub data Terrace { middle: Int, drops: Int = 0 }

pub fn Terrace.is_ripe(self) -> Bool { @drops == ripe_drops }

pub fn Terrace.covers(self, across: F64, reach: Reach) -> Bool {
  F64(@middle) - reach <= across <= F64(@middle) + reach
}

pub type Bank {
  pub readonly terraces: [Terrace; 3],
  pub readonly harvests: Size = 0,
  // The seconds since all three were ripe.
  feasted: F64 = 0.0,
}
  claim every terrace in @terraces { 0 <= terrace.drops <= ripe_drops }
  // At their widest they still fit in the window, with a gap between each two.
  claim 10 <= @terraces[0].middle and @terraces[2].middle <= 90
  claim every i in 1..3 { @terraces[i - 1].middle + 20 < @terraces[i].middle }

// In any window, no place is on two terraces, and none outside the window is on any.
pub proof fn terraces_are_apart(bank: Bank, across: F64, reach: Reach) {
  claim bank.terraces.count(terrace => terrace.covers(across, reach)) <= 1
  claim every terrace in bank.terraces {
    if terrace.covers(across, reach) { 0.0 <= across <= 100.0 }
  }
}

pub fn Bank.new() -> Bank { Bank { terraces: bare_terraces(0) } }

fn bare_terraces(season: Size) -> [Terrace; 3] {
  [left, middle, right] = layouts[season % layouts.size]
  [Terrace { middle: left }, Terrace { middle }, Terrace { middle: right }]
}

pub fn Bank.is_ripe(self) -> Bool {
  claim result == every terrace in @terraces { terrace.drops >= ripe_drops }

  @terraces.all(terrace => terrace.is_ripe())
}

// `landings` says how far across each drop was when it reached the river.
pub fn Bank.water(edit self, landings: [F64], reach: Reach) {
  claim @is_watered_from(old self, landings, reach)

  // No drop counts twice.
  claim total(@terraces) - total(old @terraces) <= landings.size

  was_ripe = @is_ripe()
  for done, across in landings {
    invariant has_grown(@terraces, old @terraces, landings[..done], reach)
    invariant total(@terraces) - total(old @terraces) <= done

    for edit terrace in @terraces {
      if terrace.covers(across, reach) and not terrace.is_ripe() { terrace.drops += 1 }
    }
  }

  if @is_ripe() and not was_ripe {
    @harvests += 1
    @feasted = 0
  }
}

spec fn total(terraces: [Terrace; 3]) -> Int {
  terraces[0].drops + terraces[1].drops + terraces[2].drops
}

// The terraces have grown, and there has been a harvest if that ripened the last of them.
pub spec fn Bank.is_watered_from(self, earlier: Bank, landings: [F64], reach: Reach) -> Bool {
  has_grown(@terraces, earlier.terraces, landings, reach)
    and @harvests == earlier.harvests + Int(@is_ripe() and not earlier.is_ripe())
}

// No harvest is forgotten, and until the next one, terraces that weren't all ripe only grow.
pub spec fn Bank.has_lost_nothing_of(self, earlier: Bank) -> Bool {
  @harvests >= earlier.harvests
    and if not earlier.is_ripe() and @harvests == earlier.harvests {
      not @is_ripe() and every i, was in earlier.terraces { @terraces[i].drops >= was.drops }
    }
}

// The terraces are new, and have had only these drops.
pub spec fn Bank.is_sown_and_watered(self, landings: [F64], reach: Reach) -> Bool {
  every terrace in @terraces {
    terrace.drops == min(ripe_drops, drops_on(terrace, landings, reach))
  }
}

// Each terrace is where it was, and has gained the drops that landed on it until it was ripe.
spec fn has_grown(now: [Terrace; 3], earlier: [Terrace; 3], landings: [F64], reach: Reach) -> Bool {
  every i, was in earlier {
    now[i].middle == was.middle
      and now[i].drops == min(ripe_drops, was.drops + drops_on(was, landings, reach))
  }
}

spec fn drops_on(terrace: Terrace, landings: [F64], reach: Reach) -> Int {
  (left, right) = (F64(terrace.middle) - reach, F64(terrace.middle) + reach)
  landings.count(across => left <= across <= right)
}

// Lets `seconds` of play pass, which may bring new terraces.
pub fn Bank.wait(edit self, seconds: F64) {
  claim @harvests == old @harvests
  claim if old @is_ripe() and old @feasted + seconds >= festival {
    every terrace in @terraces { terrace.drops == 0 }
  } else {
    identical(@terraces, old @terraces)
  }

  if not @is_ripe() { return }
  @feasted += seconds
  if @feasted >= festival { @terraces = bare_terraces(@harvests) }
}
