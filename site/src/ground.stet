// What lies and grows under the oak.
import json { Json }
import ./acorn { Acorn }
import ./calendar { Day, sprouting_day }
import ./grid { Cell }

const most_sprouts = 4
const fallen_per_sprout = 6

// Where an acorn came to rest follows from the hole that it fell from, and how many fell before it.
pub data Spot { below: Cell, order: Size }
pub data Fallen { acorn: Acorn, spot: Spot }
pub data Sapling { spot: Spot, age: Int = 0 }

pub type Ground {
  pub readonly fallen: List<Fallen> = [],
  pub readonly saplings: List<Sapling> = [],
}

pub Ground is Json

pub fn Ground.new() -> Ground { Ground {} }

// Whether this is the ground `before`, with nothing changed but that more acorns may have fallen.
pub spec fn Ground.adds_to(self, before: Ground) -> Bool {
  @saplings == before.saplings
    and @fallen.size >= before.fallen.size
    and every i, fallen in before.fallen { @fallen[i] == fallen }
}

// Whether this is the ground `before`, once one to four of its fallen acorns, if it had any, have
// each become a sapling where it lay. The rest still lie there, and older saplings are a year
// older.
pub spec fn Ground.has_sprouted_from(self, before: Ground) -> Bool {
  grown = before.saplings.size
  min(before.fallen.size, 1) <= @saplings.size - grown <= 4
    and @saplings.size + @fallen.size == grown + before.fallen.size
    and every i, sapling in before.saplings {
      @saplings[i].spot == sapling.spot and @saplings[i].age == sapling.age + 1
    }
    and every i in grown..@saplings.size { @saplings[i].age == 0 }
    and every fallen in @fallen { before.fallen.has(fallen) }
    and every spot: Spot { @count_at(spot) == before.count_at(spot) }
}

// How many saplings and fallen acorns are at this spot.
pub spec fn Ground.count_at(self, spot: Spot) -> Int {
  @saplings.count(sapling => sapling.spot == spot) + @fallen.count(fallen => fallen.spot == spot)
}

pub fn Ground.receive(edit self, acorn: Acorn, from: Cell) -> Spot {
  spot = Spot { below: from, order: @fallen.size }
  @fallen.push(Fallen { acorn, spot })
  spot
}

pub fn Ground.begin_day(edit self, day: Day) {
  claim if day == sprouting_day { @has_sprouted_from(old self) } else { @saplings == old @saplings }
  claim if day != sprouting_day and day != 0 { @fallen == old @fallen }
  claim if day == 0 { @fallen.is_empty() }

  if day == sprouting_day { @sprout() }

  // Whatever didn't sprout has rotted away by the next harvest.
  if day == 0 { @fallen.clear() }
}

fn Ground.sprout(edit self) {
  claim @has_sprouted_from(old self)

  for edit sapling in @saplings { sapling.age += 1 }

  // The sprouts are taken at even steps from left to right, so that they don't come up in a clump.
  // Acorns fall in the same places every year, so the steps shift as the saplings add up.
  @fallen.sort_by(fallen => grid.column_of(fallen.spot.below))
  count = min(@fallen.size.ceil_div(fallen_per_sprout), most_sprouts)
  for i in 0..count {
    seed = @fallen.remove((i * @fallen.size / count + @saplings.size * 5) % @fallen.size)
    @saplings.push(Sapling { spot: seed.spot })
  }
}
