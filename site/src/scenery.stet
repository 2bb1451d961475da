// The parts of the scene that stand still. style.css gives them their colors for each month.
import ./limbs { limbs }
import ./stage

// The scene is a stack of layers, so that what moves doesn't make the browser repaint the rest.
pub view Layer(children: view()) {
  <svg class="layer" viewBox="0 0 {stage.width} {stage.height}" aria-hidden="true">children()</svg>
}

pub view Scenery() {
  <Layer><Sky/></Layer>
  <Layer><g class="hills"><Field top={720} swell={70}/></g></Layer>
  <Layer><Bark/></Layer>
  <Layer><g class="meadow"><Field top={862} swell={14}/></g></Layer>
}

view Sky() {
  <g class="sky" transform="translate(900 280)">
    <circle class="halo" r="110"/>
    <circle class="halo" r="70"/>
    <circle class="sun" r="50"/>
    for ring in 1..100 {
      radius = ring * 20
      <Course number={ring} path="M{radius} 0A{radius} {radius} 0 1 1 {radius} -1"/>
    }
  </g>
}

view Field(top: Int, swell: Int) {
  waves = "q200 {-swell} 400 0" + " t400 0".repeat(9)

  <path class="earth" d="M-1400 {top}{waves}V4000H-1400Z"/>
  for row in 0..9 {
    <Course number={row} path="M-1400 {top + 10 + row * 20}{waves}"/>
  }
}

// A row of tiles is a dashed line. A second line over it, with most dashes left out, varies the
// shade.
view Course(number: Int, path: Str) {
  <g class="course" stroke-dashoffset={number * number * 67 % 460}>
    <path d={path}/>
    <path class="glints" d={path}/>
  </g>
}

view Bark() {
  for seed, limb in limbs key seed {
    tiling = limb.tiling(seed)
    <path class="grout" d={tiling.outline}/>
    for shade, tiles in tiling.shades key shade {
      <path class="bark" d={tiles} fill="hsl(40 {2 + shade / 2}% {47 + shade * 4}%)"/>
    }
  }
}
