// What's at the foot of the oak: the basket, the fallen acorns and the saplings.
import ./acorn { Acorn, PickingDay }
import ./acorn_art { Nut }
import ./acting
import ./calendar { Day, is_harvest }
import ./ground { Sapling }
import ./scenery { Layer }
import ./stage { Point, resting_point }
import ./world

// Older saplings aren't drawn, or they'd become a hedge.
const most_saplings_drawn = 20

pub view Undergrowth() {
  <Layer>
    <FallenAcorns/>
    <Saplings/>
    if is_harvest(world.day) { <Basket day={world.day}/> }
  </Layer>
}

view FallenAcorns() {
  <g class="fallen">
    for fallen in acting.landed key fallen.spot.order {
      <Nut
        at={resting_point(fallen.spot)}
        girth={fallen.acorn.girth(world.day)}
        turn={F64(fallen.spot.order) * 67.0}
      />
    }
  </g>
}

view Saplings() {
  saplings = world.tree.ground.saplings

  for i in max(saplings.size - most_saplings_drawn, 0)..saplings.size {
    <Shoot sapling={saplings[i]}/>
  }
}

// A sapling gains a pair of leaves each year, until it would begin to hide the picture.
view Shoot(sapling: Sapling) {
  pairs = sapling.age.clamp(0, 2) + 1
  height = 14 + pairs * 20

  <g class="sapling" transform="translate({resting_point(sapling.spot).svg()})">
    <g class="growth">
      <path class="stem" d="M0 0q-4 {-height / 2} 0 {-height}"/>
      <Leaf height={height} turn={4}/>
      for pair in 0..pairs {
        <Leaf height={20 + pair * 20} turn={-58}/>
        <Leaf height={26 + pair * 20} turn={62}/>
      }
    </g>
    <Nut at={Point(0, 2)} girth={0} turn={100.0}/>
  </g>
}

view Leaf(height: Int, turn: Int) {
  <path
    class="leaf"
    transform="translate(-1 {-height}) rotate({turn})"
    d="M0 0Q-10-7-5-11Q-15-18-7-21Q-13-30-4-29Q0-42 4-29Q13-30 7-21Q15-18 5-11Q10-7 0 0V-28"
  />
}

// The heap is a sample of all that's been picked so far, with the freshest on top.
view Basket(day: Day) {
  picked = List.filled_by(day + 1, i => i).filter_map(i => PickingDay.of(i))

  <g class="basket" transform="translate({stage.basket.svg()})">
    for i, at in heap key i {
      sample = Acorn { picked: picked[i * (picked.size - 1) / (heap.size - 1)] }
      <Nut at={at} girth={sample.girth(day)} turn={F64(i * 47 % 120 - 60)}/>
    }
    <path class="wicker" d="M-62 16H62L50 70Q0 78-50 70Z"/>
    <path class="weave" d="M-56 32H56M-54 44h6m2 0H54M-51 56H51M-48 67h4m2 0H48"/>
    <path class="rim" d="M-62 19H62"/>
  </g>
}

const heap = [
  Point(-48, 9), Point(48, 9), Point(-29, 8), Point(29, 8), Point(-10, 8), Point(10, 8),
  Point(-37, -5), Point(37, -5), Point(-13, -7), Point(13, -7), Point(-13, -22), Point(11, -23),
]
