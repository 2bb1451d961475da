// What lies and grows under the oak.
import json { Json }
import ./acorn { Acorn }
import ./calendar { Day, sprouting_day }
import ./grid { Cell }

const most_sprouts = 4
const fallen_per_sprout = 6

// Where an acorn came to rest follows from the hole that it fell from, and how many fell before it.
pub data Spot { below: Cell, order: Size }
pub data Fallen { acorn: Acorn, spot: Spot }
pub data Sapling { spot: Spot, age: Int = 0 }

pub type Ground {
  pub readonly fallen: List<Fallen> = [],
  pub readonly saplings: List<Sapling> = [],
}

pub Ground is Json

pub fn Ground.new() -> Ground { Ground {} }

// Whether this is the ground `before`, with nothing changed but that more acorns may have fallen.
pub spec fn Ground.adds_to(self, before: Ground) -> Bool {
  @saplings == before.saplings
    and @fallen.size >= before.fallen.size
    and every i, fallen in before.fallen { @fallen[i] == fallen }
}

pub fn Ground.receive(edit self, acorn: Acorn, from: Cell) -> Spot {
  spot = Spot { below: from, order: @fallen.size }
  @fallen.push(Fallen { acorn, spot })
  spot
}

pub fn Ground.begin_day(edit self, day: Day) {
  claim if day != sprouting_day { @saplings == old @saplings }
  claim if day != sprouting_day and day != 0 { @fallen == old @fallen }
  claim if day == 0 { @fallen.is_empty() }

  if day == sprouting_day { @sprout() }

  // Whatever didn't sprout has rotted away by the next harvest.
  if day == 0 { @fallen.clear() }
}

fn Ground.sprout(edit self) {
  // Each new sapling was a fallen acorn. There are at most four, and at least one if any fell.
  claim @saplings.size + @fallen.size == old @saplings.size + old @fallen.size
  claim min(old @fallen.size, 1) <= @saplings.size - old @saplings.size <= 4

  for edit sapling in @saplings { sapling.age += 1 }

  // The sprouts are taken at even steps from left to right, so that they don't come up in a clump.
  // Acorns fall in the same places every year, so the steps shift as the saplings add up.
  @fallen.sort_by(fallen => grid.column_of(fallen.spot.below))
  count = min(@fallen.size.ceil_div(fallen_per_sprout), most_sprouts)
  for i in 0..count {
    seed = @fallen.remove((i * @fallen.size / count + @saplings.size * 5) % @fallen.size)
    @saplings.push(Sapling { spot: seed.spot })
  }
}
