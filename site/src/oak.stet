// The oak and its rules. Only this file can change one, so the claims here hold for the whole page.
import json { Json }
import ./acorn { Acorn, Tally, Width, freshest, last_to_ripen, missing_from }
import ./calendar { Date, Day, days_in_year, is_harvest, is_ripe }
import ./day_rules { count_from_basket, count_in, count_of, has_arrived }
import ./grid { Cell }
import ./ground { Ground, Spot }
import ./harvest_rules {
  count_drops, count_dry, count_moves, count_pressed_dry, loosening, staying, with_housed,
}

pub type Picture = Map<Cell, Width>

// The chalk on an oak. Two oaks can look just alike, so each gets an id when it's first chalked.
pub data Sketch { id: Text = "", marks: Picture = Map() }

pub type Place = basket | hole(Cell) | ground(Spot)
pub data Move { acorn: Acorn, from: Place, to: Place }

pub fn Place.cell(self) -> Cell? {
  if self is :hole(cell) { cell } else { none }
}

pub type Oak {
  pub readonly year: Int = 1,
  pub readonly day: Day = 0,
  pub readonly holes: Picture = Map(),
  pub readonly acorns: Map<Cell, Acorn> = Map(),
  pub readonly ground: Ground = Ground(),
  // This has to stay last, for salvage.stet.
  pub readonly sketch: Sketch = Sketch {},
}
  // No tile has both a mark and a hole.
  claim every cell, _ in @sketch.marks { not @holes.has(cell) }
  // Every acorn in the tree is in a hole that it fits.
  claim every cell, acorn in @acorns { @holes.get(cell) is some(width) and acorn.fits(width, @day) }
  // No method closes a hole or changes its width, even one that's added later.
  claim every pub method { @has_holes_of(old self) }

pub Oak is Json

pub fn Oak.new(take holes: Picture = Map()) -> Oak { Oak { holes } }

pub fn Oak.date(self) -> Date {
  claim result.year == @year and result.day == @day

  Date { year: @year, day: @day }
}

pub spec fn Oak.has_holes_of(self, other: Oak) -> Bool {
  every cell, width in other.holes { @holes.get(cell) == width }
}

pub fn Oak.covers(self, other: Oak) -> Bool {
  claim result == @has_holes_of(other)

  other.holes.all((cell, width) => @holes.get(cell) == width)
}

pub fn Oak.is_blank(self) -> Bool { @holes.is_empty() and @sketch.marks.is_empty() }

// Whether `other` has nothing that needs keeping beside this oak. Holes never close, but marks come
// and go, so a sketch is known by its id.
pub fn Oak.stands_in_for(self, other: Oak) -> Bool {
  @covers(other) and (other.sketch.marks.is_empty() or @sketch.id == other.sketch.id)
}

// Whether every hole shows the color that it was drilled for.
pub fn Oak.is_whole(self) -> Bool {
  claim result == every cell, _ in @holes { @acorns.has(cell) }

  @holes.all((cell, width) => @acorns.get(cell) is some(acorn) and acorn.color(@day) == width)
}

// Whether this has the very holes, acorns, ground and date of `other`.
pub spec fn Oak.differs_only_in_chalk(self, other: Oak) -> Bool {
  (@year, @day) == (other.year, other.day)
    and identical(@holes, other.holes)
    and identical(@acorns, other.acorns)
    and identical(@ground, other.ground)
}

// The marks that there would be with `mark` on each of these tiles. None rubs them out.
pub fn Oak.marks_with(self, cells: [Cell], mark: Width?) -> Picture {
  claim every cell: Cell {
    is_reached = cells.has(cell) and not @holes.has(cell)
    result.get(cell) == if is_reached { mark } else { @sketch.marks.get(cell) }
  }

  var marks = copy @sketch.marks
  for cell in cells {
    if @holes.has(cell) { continue }
    if mark is some(width) { marks[cell] = width } else { _ = marks.swap_remove(cell) }
  }

  marks
}

pub type Mismatch = another_oak | changed_sketch

// Why this isn't the sketch that was seen, if it isn't. Days may have passed since, and other tiles
// may have been drilled.
pub fn Oak.mismatch_with(self, seen: Oak) -> Mismatch? {
  if @sketch.id != seen.sketch.id or not @covers(seen) { return :another_oak }
  if @sketch.marks != seen.sketch.marks { return :changed_sketch }
  none
}

// Replaces all the marks. A hole takes no chalk.
pub fn Oak.redraw(edit self, take marks: Picture, first_id: Str) {
  claim @differs_only_in_chalk(old self)
  claim @sketch.id == if old @sketch.id.is_empty() { first_id } else { old @sketch.id }
  claim every cell: Cell {
    @sketch.marks.get(cell) == if @holes.has(cell) { none } else { (old marks).get(cell) }
  }

  marks.retain((cell, _) => not @holes.has(cell))
  @sketch.marks = marks
  if @sketch.id.is_empty() { @sketch.id = first_id }
}

// Returns false if there's a hole there already.
pub fn Oak.drill(edit self, cell: Cell, width: Width) -> Bool {
  claim result == not old @holes.has(cell)
  claim if result { @holes.get(cell) == width }
  claim every other: Cell {
    other == cell or @holes.get(other) == (old @holes).get(other)
  }

  claim every other: Cell {
    other == cell or @sketch.marks.get(other) == (old @sketch.marks).get(other)
  }

  claim @sketch.id == old @sketch.id
  claim identical(self, Oak { ..old self, holes: @holes, sketch: @sketch })

  if @holes.has(cell) { return false }
  _ = @sketch.marks.swap_remove(cell)
  @holes[cell] = width
  true
}

// Drills every mark, unless this is no longer the sketch that was agreed to.
pub fn Oak.drill_sketch(edit self, agreed: Oak) -> Mismatch? {
  claim (result is none) == (old @sketch == agreed.sketch and (old self).has_holes_of(agreed))
  claim result is none or identical(self, old self)
  claim if result is none {
    @sketch.marks.is_empty() and every cell: Cell {
      @holes.get(cell)
        == if agreed.sketch.marks.has(cell) {
          agreed.sketch.marks.get(cell)
        } else {
          (old @holes).get(cell)
        }
    }
  }

  claim @sketch.id == old @sketch.id
  claim identical(self, Oak { ..old self, holes: @holes, sketch: @sketch })

  if @mismatch_with(agreed) is some(mismatch) { return mismatch }
  @sketch.marks = Map()
  for cell, width in agreed.sketch.marks { @holes[cell] = width }

  none
}

pub type Refusal = no_hole | out_of_season | taken | too_tight

pub fn Oak.refusal_to_press(self, cell: Cell) -> Refusal? {
  width = @holes.get(cell) else return :no_hole
  if not is_harvest(@day) { return :out_of_season }
  if @acorns.has(cell) { return :taken }
  if width != :green { return :too_tight }
  none
}

// Presses in a fresh acorn by hand, and returns whether it went in.
pub fn Oak.press(edit self, cell: Cell) -> Bool {
  claim result == (is_harvest(@day) and @holes.get(cell) == :green and not old @acorns.has(cell))
  claim if result { @acorns.get(cell) == freshest(@day) } else { identical(self, old self) }
  claim every other: Cell {
    other == cell or @acorns.get(other) == (old @acorns).get(other)
  }

  claim identical(self, Oak { ..old self, acorns: @acorns })

  if @refusal_to_press(cell) is not none { return false }
  @acorns[cell] = freshest(@day)
  true
}

// Goes on to the next day, and returns the moves that it brings.
pub fn Oak.pass_day(edit self) -> List<Move> {
  // These make up `day_rules.all_hold`, which is too much to prove here as one claim.
  claim identical(@holes, old @holes) and identical(@sketch, old @sketch)
  claim day_rules.is_a_day_later(old self, self)
  claim day_rules.stays_while_it_fits(old self, self)
  claim day_rules.holds_while_ripe(old self, self)
  claim day_rules.keeps_every_acorn(old self, self, result)
  claim day_rules.leaves_the_fallen_lying(old self, self)
  claim day_rules.drops_only_for_want_of_room(old self, self, result)
  claim day_rules.sprouts_in_spring(old self, self)
  claim day_rules.reports_its_moves(old self, self, result)

  // Without the bird's help, no acorn is added.
  claim every move in result { move.from != :basket }

  // The forecast rests on this.
  claim if is_harvest(@day) { harvest_rules.moves_as_listed(old self, self, result) }

  loose = @dry_overnight()
  @rehouse_all(loose)
}

// Passes a day, after which the woodpecker presses in the acorns that the picture needs.
pub fn Oak.pass_day_with_help(edit self) -> List<Move> {
  claim day_rules.all_hold(old self, self, result)

  // Any picture comes right on the ripe days, however late it was drilled.
  claim if is_ripe(@day) { @is_whole() }

  // The forecast rests on this.
  claim if @day <= calendar.first_ripe_day { harvest_rules.goes_as_listed(old self, self, result) }

  var moves = @pass_day()
  if is_harvest(@day) { @press_from_basket(edit moves) }

  moves
}

fn Oak.press_from_basket(edit self, edit moves: List<Move>) {
  proved require is_harvest(@day)
  claim @adds_to(old self)
  claim @adds_from_basket(old self, old moves, moves)
  claim if is_ripe(@day) {
    every cell, _ in @holes { @acorns.has(cell) }
  }

  spec holes = Tally((old @holes).values())
  claim if is_ripe(@day) {
    count_dry(@acorns.values(), @day) == holes.gold + holes.russet + holes.brown
  } else {
    harvest_rules.is_stocked((old @acorns).values(), @acorns.values(), holes, @day)
  }

  @stock(edit moves)
  if is_ripe(@day) {
    @fill_gaps(edit moves)
    proof harvest_rules.counts_when_whole(self)
  }
}

// Whether this is the oak `before` on the same day, with every acorn that it had still in place.
spec fn Oak.adds_to(self, before: Oak) -> Bool {
  @year == before.year
    and @day == before.day
    and identical(@holes, before.holes)
    and identical(@sketch, before.sketch)
    and every cell, acorn in before.acorns { @acorns.get(cell) == acorn }
}

// Whether all that it has gained since `before` is what the later moves bring from the basket.
spec fn Oak.adds_from_basket(self, before: Oak, earlier: [Move], moves: [Move]) -> Bool {
  identical(@ground, before.ground)
    and count_moves(moves) == count_moves(earlier)
    and count_drops(moves) == count_drops(earlier)
    and count_pressed_dry(moves, @day) - count_pressed_dry(earlier, @day)
      == count_dry(@acorns.values(), @day) - count_dry(before.acorns.values(), @day)
    and every move in moves {
      earlier.has(move)
        or (move.from == :basket
          and move.to is :hole(cell)
          and not before.acorns.has(cell)
          and @acorns.get(cell) == move.acorn)
    }
    and every move in earlier { moves.has(move) }
    and every acorn: Acorn {
      count_of(acorn, self) - count_of(acorn, before)
        == count_from_basket(acorn, moves) - count_from_basket(acorn, earlier)
    }
}

// Whether all that has dropped since `before` finds every hole that it would fit taken.
spec fn Oak.has_no_room_for_drops(self, before: Oak) -> Bool {
  every i in before.ground.fallen.size..@ground.fallen.size {
    every cell, width in @holes {
      @acorns.has(cell) or not @ground.fallen[i].acorn.fits(width, @day)
    }
  }
}

// Turns the calendar, and takes out the acorns that no longer fit.
fn Oak.dry_overnight(edit self) -> Map<Cell, Acorn> {
  claim day_rules.is_a_day_later(old self, self) and identical(@holes, old @holes)
  claim identical(@sketch, old @sketch)
  claim day_rules.sprouts_in_spring(old self, self)
  claim every cell, acorn in old @acorns {
    if @holes.get(cell) is some(width) and acorn.fits(width, @day) { @acorns.get(cell) == acorn }
  }

  claim every cell, acorn in old @acorns { @acorns.get(cell) == acorn or result.has(cell) }
  claim every cell, acorn in result {
    (old @acorns).get(cell) == acorn
      and @holes.get(cell) is some(width)
      and not acorn.fits(width, @day)
  }

  claim every acorn: Acorn {
    count_in(acorn, @acorns) + count_in(acorn, result) == count_in(acorn, old @acorns)
  }

  claim @acorns.values() == staying((old @acorns).values(), @day)
  claim result.values() == loosening((old @acorns).values(), @day)

  tomorrow: Day = (@day + 1) % days_in_year
  var snug = Map<Cell, Acorn>(), loose = Map<Cell, Acorn>()
  for cell, acorn in @acorns {
    invariant snug.size + loose.size + _rest.size() == @acorns.size
    invariant every counted: Acorn {
      count_in(counted, snug) + count_in(counted, loose)
        == @acorns.values()[..snug.size + loose.size].count(other => other == counted)
    }

    invariant snug.values() == staying(@acorns.values()[..snug.size + loose.size], tomorrow)
    invariant loose.values() == loosening(@acorns.values()[..snug.size + loose.size], tomorrow)
    invariant every other: Cell {
      if _rest.has(other) { not snug.has(other) and not loose.has(other) }
    }

    if @holes.get(cell) is some(width) and acorn.fits(width, tomorrow) {
      snug[cell] = acorn
    } else {
      loose[cell] = acorn
    }
  }

  if tomorrow == 0 { @year += 1 }
  @day = tomorrow
  @acorns = snug
  @ground.begin_day(tomorrow)
  loose
}

fn Oak.rehouse_all(edit self, loose: Map<Cell, Acorn>) -> List<Move> {
  claim @adds_to(old self)
  claim every acorn: Acorn {
    count_of(acorn, self) == count_of(acorn, old self) + count_in(acorn, loose)
  }

  claim every cell, _ in loose {
    any move in result { move.from == :hole(cell) }
  }

  claim every move in result {
    move.from is :hole(cell) and loose.get(cell) == move.acorn and has_arrived(move, self)
  }

  claim @ground.adds_to(old @ground) and @has_no_room_for_drops(old self)
  claim if is_harvest(@day) and every _, acorn in loose { acorn.picked <= @day } {
    @acorns.values()
      == with_housed((old @acorns).values(), loose.values(), Tally(@holes.values()), @day)
  }

  claim count_moves(result) == @acorns.size - old @acorns.size
    and count_moves(result) + count_drops(result) == loose.size

  freed = Set.of(loose.keys())
  var moves = List<Move>()
  for cell, acorn in loose {
    invariant @adds_to(old self) and moves.size + _rest.size() == loose.size
    invariant @ground.adds_to(old @ground) and @has_no_room_for_drops(old self)
    invariant every other, _ in loose {
      _rest.has(other) or any move in moves { move.from == :hole(other) }
    }

    invariant every move in moves {
      move.from is :hole(from) and loose.get(from) == move.acorn and has_arrived(move, self)
    }

    invariant every counted: Acorn {
      count_of(counted, self)
        == count_of(counted, old self)
          + loose.values()[..moves.size].count(other => other == counted)
    }

    invariant if is_harvest(@day) and every _, other in loose { other.picked <= @day } {
      @acorns.values() == with_housed(
        (old @acorns).values(),
        loose.values()[..moves.size],
        Tally(@holes.values()),
        @day,
      )
    }

    invariant count_moves(moves) == @acorns.size - old @acorns.size
      and count_moves(moves) + count_drops(moves) == moves.size

    moves.push(Move { acorn, from: :hole(cell), to: @rehouse(acorn, cell, freed) })
  }

  moves
}

// Puts a loose acorn in a hole that grips it, or lets it drop, and returns where it went.
fn Oak.rehouse(edit self, acorn: Acorn, from: Cell, freed: Set<Cell>) -> Place {
  // It only drops if every hole that it would fit is taken.
  claim (result is :ground(_))
    == every cell, width in @holes { old @acorns.has(cell) or not acorn.fits(width, @day) }

  cell = @best_hole(acorn, from, freed) else return :ground(@ground.receive(acorn, from))
  @acorns[cell] = acorn
  :hole(cell)
}

// An acorn that has no hole today goes on drying in the basket, and may fit one later.
fn Oak.stock(edit self, edit moves: List<Move>) {
  proved require is_harvest(@day)
  claim @adds_to(old self)
  claim @adds_from_basket(old self, old moves, moves)
  claim harvest_rules.is_stocked(
    (old @acorns).values(),
    @acorns.values(),
    Tally(@holes.values()),
    @day,
  )

  freed = Set.of(moves.filter_map(move => move.from.cell()))
  missing = missing_from(@acorns.values(), Tally(@holes.values()), @day)
  for i, acorn in missing {
    invariant @acorns.values()
      == with_housed((old @acorns).values(), missing[..i], Tally(@holes.values()), @day)
    invariant @adds_to(old self)
    invariant @adds_from_basket(old self, old moves, moves)

    // These strides scatter the acorns over the trunk.
    near = (@day * 197 + i % grid.cell_count * 89) % grid.cell_count
    cell = @best_hole(acorn, near, freed) else continue
    @acorns[cell] = acorn
    moves.push(Move { acorn, from: :basket, to: :hole(cell) })
  }
}

// This makes a ripe picture whole, whatever `stock` has planned. Its acorns would all loosen on one
// day, so it comes last.
fn Oak.fill_gaps(edit self, edit moves: List<Move>) {
  proved require is_ripe(@day)
  claim @adds_to(old self)
  claim @adds_from_basket(old self, old moves, moves)
  claim every cell, _ in @holes { @acorns.has(cell) }

  for cell, width in @holes {
    invariant @adds_to(old self)
    invariant @adds_from_basket(old self, old moves, moves)

    if @acorns.has(cell) { continue }
    acorn = last_to_ripen(width)
    @acorns[cell] = acorn
    moves.push(Move { acorn, from: :basket, to: :hole(cell) })
  }
}

// The nearest empty hole that fits. One that was freed today comes before any other, which is what
// links the day's moves into chains.
fn Oak.best_hole(self, acorn: Acorn, near: Cell, freed: Set<Cell>) -> Cell? {
  claim if result is some(cell) { @has_room(cell, acorn) }
  claim if result is none {
    every cell, _ in @holes { not @has_room(cell, acorn) }
  }

  claim if is_harvest(@day) and acorn.picked <= @day {
    color = acorn.color(@day)
    (result is not none)
      == (harvest_rules.count_color(@acorns.values(), color, @day)
        < Tally(@holes.values()).of(color))
  }

  proof harvest_rules.room_goes_by_count(self, acorn.color(@day))
  fitting = @holes.keys().filter(cell => @has_room(cell, acorn))
  fitting.min_by(cell => (not freed.has(cell), grid.distance_squared(cell, near)))
}

fn Oak.has_room(self, cell: Cell, acorn: Acorn) -> Bool {
  not @acorns.has(cell) and @holes.get(cell) is some(width) and acorn.fits(width, @day)
}
