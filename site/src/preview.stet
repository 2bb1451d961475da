// The picture as it would be when ripe. It's only drawn, and the oak knows nothing of it.
import ./acorn { Width, grip }
import ./acorn_art { SetNut }
import ./grid { Cell }
import ./scenery { Layer }
import ./stage { center_of }
import ./world

pub view Preview() {
  <Layer>
    <g class="preview">
      for cell, width in world.tree.holes { <RipeNut cell={cell} width={width}/> }
      for cell, width in world.marks { <RipeNut cell={cell} width={width}/> }
    </g>
  </Layer>
  <p class="preview-label"><b>"Preview."</b>" The calendar waits."</p>
}

view RipeNut(cell: Cell, width: Width) {
  <SetNut at={center_of(cell)} girth={width.girth - grip / 2}/>
}
