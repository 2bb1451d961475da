// The woodpecker at work. The oak has already settled what happens, and the bird only acts it out.
import math { pi }
import ./grid { Cell }
import ./oak { Move }
import ./stage { Point, center_of, point_of }

const perch = Point(300, 62)
const units_per_second = 700.0
const drilling_seconds = 0.45
const flight_seconds = 0.5

// With this many chores the bird goes twice as fast, and so on up to a limit.
const chores_to_double = 5.0
const most_haste = 12.0

pub type Chore = drill(Cell) | carry(Move) | toss(Move) | let_fall(Move)

// Something that can be heard.
pub type Event = knocked(Cell) | landed(Move)

// An acorn that's in the air by itself. `share` is how much of the way it has come.
pub data Flight { move: Move, share: F64 = 0.0 }

// The bird flies to where its first chore begins, and then works at it.
type Phase = approaching | working

pub type Woodpecker {
  pub readonly beak: Point = perch,
  pub readonly faces_left: Bool = false,
  pub readonly chores: List<Chore> = [],
  pub readonly flights: List<Flight> = [],
  phase: Phase = :approaching,
  phase_began_at: Point = perch,
  seconds_in_phase: F64 = 0.0,
  haste: F64 = 1.0,
}

pub fn Woodpecker.new() -> Woodpecker { Woodpecker {} }

pub fn chore_for(move: Move) -> Chore {
  if move.from == :basket { return :toss(move) }
  if move.to is :ground(_) { :let_fall(move) } else { :carry(move) }
}

fn Chore.move(self) -> Move? {
  match self {
    :drill(_) => none
    :carry(move) | :toss(move) | :let_fall(move) => move
  }
}

pub fn Woodpecker.add(edit self, chore: Chore) {
  if @chores.is_empty() {
    @haste = 1.0
    @begin(:approaching)
  }

  // Someone is waiting to see a hole drilled, so that goes ahead of any move that hasn't begun.
  var at = @chores.size
  while chore is :drill(_) and at > 1 and @chores[at - 1] is not :drill(_) { at -= 1 }
  @chores.insert(at, chore)
  @haste = (1.0 + F64(@chores.size - 1) / chores_to_double).clamp(@haste, most_haste)
}

pub fn Woodpecker.launch(edit self, move: Move) { @flights.push(Flight { move }) }

pub fn Woodpecker.is_done(self) -> Bool { @chores.is_empty() and @flights.is_empty() }

// The moves whose acorns haven't arrived yet.
pub fn Woodpecker.unfinished(self) -> List<Move> {
  @chores.filter_map(chore => chore.move()) + @flights.map(flight => flight.move)
}

pub fn Woodpecker.undrilled(self) -> List<Cell> {
  @chores.filter_map(chore => if chore is :drill(cell) { cell } else { none })
}

pub fn Woodpecker.carried(self) -> Move? {
  if @phase == :working and @chores.first() is some(:carry(move)) { move } else { none }
}

// The moves whose acorns are loose, but still in their old holes.
pub fn Woodpecker.rattling(self) -> List<Move> {
  @chores
    .filter_map(chore => chore.move())
    .filter(move => move.from != :basket and @carried() != move)
}

pub type Pose = perched | flying | knocking

pub fn Woodpecker.pose(self) -> Pose {
  chore = @chores.first() else return if @beak == perch { :perched } else { :flying }
  if @phase == :working and chore is :drill(_) | :toss(_) { :knocking } else { :flying }
}

pub fn Woodpecker.advance(edit self, seconds: F64) -> List<Event> {
  var events = List<Event>()
  for edit flight in @flights {
    flight.share += seconds / flight_seconds
    if flight.share >= 1.0 { events.push(:landed(flight.move)) }
  }

  @flights.retain(flight => flight.share < 1.0)
  if @chores.is_empty() { @go_home(seconds) } else { @work(seconds * @haste, edit events) }
  events
}

// The bird hovers for a second first, in case there's more to do.
fn Woodpecker.go_home(edit self, seconds: F64) {
  @seconds_in_phase += seconds
  if @seconds_in_phase > 1.0 { @fly(perch, @seconds_in_phase - 1.0) }
}

fn Woodpecker.work(edit self, seconds: F64, edit events: List<Event>) {
  var unspent = seconds
  while copy @chores.first() is some(chore) {
    (goal, duration) = @plan(chore)
    @seconds_in_phase += unspent
    if @seconds_in_phase < duration { return @fly(goal, @seconds_in_phase / duration) }
    unspent = @seconds_in_phase - duration
    @beak = goal
    @end_phase(chore, edit events)
  }
}

// Where the present phase ends, and how many seconds it takes without haste.
fn Woodpecker.plan(self, chore: Chore) -> (Point, F64) {
  here = @phase_began_at
  match (@phase, chore) {
    (_, :let_fall(_)) => (here, 0.2)
    (:approaching, :drill(cell)) => trip(here, center_of(cell))
    (:approaching, :carry(move) | :toss(move)) => trip(here, point_of(move.from))
    (:working, :drill(_)) => (here, drilling_seconds)
    (:working, :carry(move)) => trip(here, point_of(move.to))
    (:working, :toss(_)) => (here, 0.2)
  }
}

fn trip(from: Point, to: Point) -> (Point, F64) {
  (to, 0.1 + from.distance_to(to) / units_per_second)
}

fn Woodpecker.end_phase(edit self, chore: Chore, edit events: List<Event>) {
  if @phase == :approaching {
    if chore is :drill(cell) { events.push(:knocked(cell)) }
    return @begin(:working)
  }

  match chore {
    :drill(_) => {}
    :carry(move) => events.push(:landed(move))
    :toss(move) | :let_fall(move) => @launch(move)
  }

  _ = @chores.remove(0)
  @begin(:approaching)
}

fn Woodpecker.begin(edit self, phase: Phase) {
  @phase = phase
  @phase_began_at = @beak
  @seconds_in_phase = 0.0
}

fn Woodpecker.fly(edit self, goal: Point, share: F64) {
  from = @phase_began_at
  if goal.x != from.x { @faces_left = goal.x < from.x }
  eased = (1.0 - (share * pi).cos()) / 2.0
  @beak = if share < 1.0 { along_arc(from, goal, eased) } else { goal }
}

pub fn Flight.point(self) -> Point {
  (from, to) = (point_of(@move.from), point_of(@move.to))
  if @move.from == :basket { return along_arc(from, to, @share * (2.0 - @share)) }

  // An acorn that falls gathers speed.
  Point(from.toward(to, @share).x, from.toward(to, @share * @share).y)
}

fn along_arc(from: Point, to: Point, share: F64) -> Point {
  from.toward(to, share) - Point(0, from.distance_to(to) * 0.6 * share * (1.0 - share))
}
