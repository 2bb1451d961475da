// All that moves from frame to frame: the bird, and the acorns that are between holes.
import ./acorn_art { Nut, lean_at }
import ./acting
import ./bird_art { Bird }
import ./scenery { Layer }
import ./sketching
import ./stage { point_of }
import ./world

pub view Bustle() {
  <Layer>
    if not sketching.is_previewing {
      <Rattling/>
      <Airborne/>
    }
    <Bird beak={acting.bird.beak} faces_left={acting.bird.faces_left} pose={acting.bird.pose()}/>
  </Layer>
}

view Rattling() {
  live moves = acting.bird.rattling()

  for move in @moves key move.from.cell() {
    at = point_of(move.from)
    <g class="rattling" style.transform-origin="{at.x}px {at.y}px">
      <circle class="ripple" cx={at.x} cy={at.y} r="17"/>
      <Nut at={at} girth={move.acorn.girth(world.day)} turn={lean_at(at)}/>
    </g>
  }
}

view Airborne() {
  <g class="airborne">
    for i, flight in acting.bird.flights key i {
      <Nut
        at={flight.point()}
        girth={flight.move.acorn.girth(world.day)}
        turn={flight.share * 360.0}
      />
    }
    if acting.bird.carried() is some(move) {
      <Nut at={acting.bird.beak} girth={move.acorn.girth(world.day)}/>
    }
  </g>
}
