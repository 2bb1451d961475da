// How an acorn dries, and which holes it fits as it does.
import json { Json }
import ./calendar { Day, first_ripe_day, is_ripe, last_ripe_day }

// An acorn loses one step of girth a day, and a hole grips over a range of twenty steps.
pub const fresh_girth = 80
pub const grip = 20

pub type Girth = Int where 0 <= it <= fresh_girth

// Size and color go together, so a hole's width is named for the color of the acorns that fit it.
pub table Width | girth: Girth {
  green         | 80
  gold          | 60
  russet        | 40
  brown         | 20
}

pub Width is Json

// How many holes there are of each width.
pub data Tally { green: Size, gold: Size, russet: Size, brown: Size }

pub fn Tally.new(widths: [Width]) -> Tally {
  Tally {
    green: widths.count(width => width == :green),
    gold: widths.count(width => width == :gold),
    russet: widths.count(width => width == :russet),
    brown: widths.count(width => width == :brown),
  }
}

pub fn Tally.of(self, width: Width) -> Size {
  match width {
    :green => @green
    :gold => @gold
    :russet => @russet
    :brown => @brown
  }
}

// The harvest comes in four pickings, one for each color of the ripe picture. The rest between them
// leaves out just those acorns that would change color during the ripe days.
pub const days_in_picking = grip - (last_ripe_day - first_ripe_day)

pub type PickingDay = Int where 0 <= it <= first_ripe_day and it % grip < days_in_picking

pub data Acorn { picked: PickingDay }
pub Acorn is Json

pub fn Acorn.girth(self, day: Day) -> Girth {
  (fresh_girth - (day - @picked)).clamp(0, fresh_girth)
}

pub fn Acorn.fits(self, width: Width, day: Day) -> Bool {
  @picked <= day and width.girth - grip < @girth(day) <= width.girth
}

pub fn Acorn.color(self, day: Day) -> Width { color_at(@girth(day)) }

pub fn Acorn.loosens_on(self, day: Day) -> Bool { day > @picked and (day - @picked) % grip == 0 }

pub fn color_at(girth: Girth) -> Width {
  match girth {
    61..=80 => :green
    41..=60 => :gold
    21..=40 => :russet
    else => :brown
  }
}

// The acorn on top of the basket.
pub fn freshest(day: Day) -> Acorn {
  claim if calendar.is_harvest(day) { result.fits(:green, day) }
  claim every other: Acorn { other.picked > day or other.picked <= result.picked }

  picking_began = day - day % grip
  Acorn { picked: min(min(day, picking_began + days_in_picking - 1), first_ripe_day) }
}

// The acorns that will fill `count` holes of one width on the ripe days. They're spread from the
// last day of their picking to the first, so that the picture fills in and thins out little by
// little.
pub fn crop_for(width: Width, count: Size) -> List<Acorn> {
  claim result.size == count
  claim every acorn in result { acorn.fits(width, first_ripe_day) }

  List.filled_by(count, i => {
    days_early = i * (days_in_picking - 1) / max(count - 1, 1)
    Acorn { picked: last_to_ripen(width).picked - days_early }
  })
}

// The acorns that the ripe picture needs, and that have been picked but aren't in the tree.
pub fn missing_from(in_tree: [Acorn], holes: Tally, day: Day) -> List<Acorn> {
  claim every acorn in result { acorn.picked <= day }

  var missing = Width.all.flat_map(width => crop_for(width, holes.of(width)))
  missing.retain(acorn => acorn.picked <= day)
  for acorn in in_tree {
    if missing.find(acorn) is some(at) { _ = missing.swap_remove(at) }
  }

  missing
}

// The youngest acorn that has this color on the ripe days.
pub fn last_to_ripen(width: Width) -> Acorn {
  claim every day: Day {
    if is_ripe(day) { result.fits(width, day) }
  }

  Acorn { picked: first_ripe_day - (fresh_girth - width.girth) }
}

pub proof fn arrives_fat_and_green(acorn: Acorn) {
  claim acorn.girth(acorn.picked) == fresh_girth and acorn.color(acorn.picked) == :green
}

pub proof fn only_shrinks(acorn: Acorn, day: Day, later: Day) {
  claim if day <= later { acorn.girth(later) <= acorn.girth(day) }
  claim if day <= later { acorn.color(later).girth <= acorn.color(day).girth }
}

// The other claims take `fits` on trust, so this says what it means without using a girth.
pub proof fn fits_each_width_for_twenty_days(acorn: Acorn, day: Day) {
  spec age = day - acorn.picked
  claim acorn.fits(:green, day) == (0 <= age < 20)
  claim acorn.fits(:gold, day) == (20 <= age < 40)
  claim acorn.fits(:russet, day) == (40 <= age < 60)
  claim acorn.fits(:brown, day) == (60 <= age < 80)
}

pub proof fn has_the_color_of_its_hole(acorn: Acorn, width: Width, day: Day) {
  claim if acorn.fits(width, day) { acorn.color(day) == width }
}

pub proof fn holds_through_the_ripe_days(acorn: Acorn, width: Width, day: Day) {
  claim if is_ripe(day) { acorn.fits(width, day) == acorn.fits(width, first_ripe_day) }
}
