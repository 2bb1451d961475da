// The holes in the trunk, the acorns that sit in them, and the chalk between them.
import ./acorn_art { Hole, SetNut }
import ./acting
import ./chalk_art { Marks }
import ./preview { Preview }
import ./scenery { Layer }
import ./sketching
import ./stage { center_of }
import ./world

pub view Mosaic() {
  if sketching.is_previewing { <Preview/> } else { <RealOak/> }
}

view RealOak() {
  <Layer><Holes/></Layer>
  <Layer><Marks marks={world.marks}/></Layer>
  <Layer><SetAcorns/></Layer>
  if acting.looks_whole { <Layer><Glints/></Layer> }
}

// A hole that the bird has yet to reach shows as a white cross.
view Holes() {
  live undrilled = Set.of(acting.bird.undrilled())

  <g class="holes">
    for cell, width in world.tree.holes {
      if @undrilled.has(cell) {
        <path class="cross" d="M{center_of(cell).svg()}m-6-6l12 12m0-12l-12 12"/>
      } else {
        <Hole at={center_of(cell)} width={width}/>
      }
    }
  </g>
}

view SetAcorns() {
  <g class="set" class.whole={acting.looks_whole}>
    for cell, acorn in acting.settled {
      <SetNut at={center_of(cell)} girth={acorn.girth(world.day)}/>
    }
  </g>
}

// The low sun catches a few acorns of a picture that has come right.
view Glints() {
  for i, cell in world.tree.holes.keys() key cell {
    if i % 11 != 0 { continue }
    <g transform="translate({center_of(cell).svg()})">
      <path
        class="glint"
        d="M0-14Q1-1 14 0Q1 1 0 14Q-1 1-14 0Q-1-1 0-14"
        style.animation-delay="{cell * 137 % 2400}ms"
      />
    </g>
  }
}
