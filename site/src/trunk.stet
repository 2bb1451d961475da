// The clear layer over the scene that takes the pointer and the keys, and shows where they're
// aimed.
import ./acorn
import ./aim
import ./grid
import ./hand
import ./stage { center_of, radius_of }
import ./stroke
import ./viewport
import ./world

pub view Trunk() {
  <svg
    class="trunk"
    class.zoomed={viewport.is_zoomed}
    viewBox="0 0 {stage.width} {stage.height}"
    role="application"
    aria-label="The oak's trunk"
    aria-describedby="trunk-keys"
    tabindex="0"
    on.pointerdown={stroke.pointer_down(event)}
    on.pointermove={stroke.pointer_move(event)}
    on.pointerup={stroke.pointer_up()}
    on.pointercancel={stroke.end_and_reset_aim()}
    on.pointerenter={aim.pointer_enter(event)}
    on.pointerleave={stroke.pointer_leave(event)}
    on.lostpointercapture={stroke.end()}
    on.blur={stroke.end_and_reset_aim()}
    on.keydown.up.prevent={aim.step(:up)}
    on.keydown.down.prevent={aim.step(:down)}
    on.keydown.left.prevent={aim.step(:left)}
    on.keydown.right.prevent={aim.step(:right)}
    on.keydown.enter.prevent={stroke.work_at_ring()}
  >
    if aim.ringed_cell is not none and hand.tool is :drill(_) { <Guides/> }
    for cell in hand.aimed_cells {
      girth = if hand.tool is :drill(width) { width.girth } else { acorn.fresh_girth }
      <circle class="aim" cx={center_of(cell).x} cy={center_of(cell).y} r={radius_of(girth)}/>
    }
  </svg>
  <p id="trunk-keys" class="sr-only">"Aim with the arrow keys, and use the tool with Enter."</p>
}

// A dot on each tile that has neither a hole nor a mark.
view Guides() {
  cells = List.filled_by(grid.cell_count, cell => cell)
  bare = cells.filter(cell => not world.tree.holes.has(cell) and not world.marks.has(cell))
  dots = bare.map(cell => "M{center_of(cell).svg()}h0")

  <path class="guides" d={dots.join("")}/>
}
