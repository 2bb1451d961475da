// The holes in the trunk, and the acorns that sit in them.
import ./acorn_art { Hole, SetNut }
import ./scenery { Layer }
import ./stage { center_of }
import ./world

pub view Mosaic() {
  <Layer><Holes/></Layer>
  <Layer><SetAcorns/></Layer>
}

view Holes() {
  <g class="holes">
    for cell, width in world.tree.holes { <Hole at={center_of(cell)} width={width}/> }
  </g>
}

view SetAcorns() {
  <g class="set">
    for cell, acorn in world.tree.acorns {
      <SetNut at={center_of(cell)} girth={acorn.girth(world.day)}/>
    }
  </g>
}
