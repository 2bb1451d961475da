// The holes in the trunk, and the acorns that sit in them.
import ./acorn_art { Hole, SetNut }
import ./scenery { Layer }
import ./stage { center_of }
import ./world

pub view Mosaic() {
  <Layer><Holes/></Layer>
  <Layer><SetAcorns/></Layer>
}

view Holes() {
  live undrilled = Set.of(world.bird.undrilled())

  <g class="holes">
    for cell, width in world.tree.holes {
      if @undrilled.has(cell) {
        <path class="chalk" d="M{center_of(cell).svg()}m-6-6l12 12m0-12l-12 12"/>
      } else {
        <Hole at={center_of(cell)} width={width}/>
      }
    }
  </g>
}

view SetAcorns() {
  <g class="set">
    for cell, acorn in world.settled {
      <SetNut at={center_of(cell)} girth={acorn.girth(world.day)}/>
    }
  </g>
}
