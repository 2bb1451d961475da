// The bird on the page, which acts out what has already happened to the oak, and is heard doing it.
import ./acorn { Acorn }
import ./chains { in_chains }
import ./grid { Cell }
import ./oak { Move }
import ./sound
import ./woodpecker { Event, Woodpecker, chore_for }
import ./world

pub var bird = Woodpecker()

// A day's moves are all made at dawn, so the oak is ahead of what the bird has shown. These are the
// acorns that can be seen to have arrived, in the trunk and on the ground.
live unfinished = @bird.unfinished()
pub live settled = without_moves(world.tree.acorns, @unfinished)
pub live looks_whole = not world.tree.holes.is_empty() and @settled.size == world.tree.holes.size

pub live landed = world.tree.ground.fallen.filter(
  fallen => not @unfinished.any(move => move.to == :ground(fallen.spot))
)

fn without_moves(take acorns: Map<Cell, Acorn>, moves: [Move]) -> Map<Cell, Acorn> {
  awaited = Set.of(moves.filter_map(move => move.to.cell()))
  acorns.retain((cell, _) => not awaited.has(cell))
  acorns
}

pub fn show_day(moves: [Move]) {
  for move in in_chains(moves) { @bird.add(chore_for(move)) }
  if not @bird.rattling().is_empty() { sound.rattle() }
}

pub fn show_drilling(new_holes: [Cell]) {
  for cell in new_holes { @bird.add(:drill(cell)) }
}

pub fn show_press(acorn: Acorn, cell: Cell) {
  move = Move { acorn, from: :basket, to: :hole(cell) }

  // If the bird has yet to drill or empty that hole, the acorn waits its turn.
  is_blocked = @bird.undrilled().has(cell) or @bird.rattling().any(loose => loose.from == move.to)
  if is_blocked { @bird.add(:toss(move)) } else { @bird.launch(move) }
}

// The page then shows the oak just as it is.
pub fn drop_chores() { @bird = Woodpecker() }

pub fn advance(seconds: F64) { make_heard(@bird.advance(seconds)) }

fn make_heard(events: [Event]) {
  for event in events {
    match event {
      :knocked(cell) => if world.tree.holes.get(cell) is some(width) { sound.drum(width) }
      :landed(move) if move.to is :ground(_) => sound.thud()
      :landed(move) => sound.tap(move.acorn.color(world.day))
    }
  }

  if @looks_whole and not events.is_empty() { sound.chime() }
}
