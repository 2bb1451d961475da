// The clear layer over the scene that takes the pointer and the keys, and shows where they're
// aimed.
import ./acorn
import ./grid
import ./hand
import ./stage { center_of, radius_of }
import ./viewport
import ./world

pub view Trunk() {
  <svg
    class="trunk"
    class.zoomed={viewport.is_zoomed}
    viewBox="0 0 {stage.width} {stage.height}"
    role="application"
    aria-label="The oak's trunk"
    aria-describedby="trunk-keys"
    tabindex="0"
    on.pointerdown={hand.pointer_down(event)}
    on.pointermove={hand.pointer_move(event)}
    on.pointerup={hand.pointer_up()}
    on.pointercancel={hand.let_go()}
    on.pointerenter={hand.pointer_enter(event)}
    on.pointerleave={hand.pointer_leave(event)}
    on.lostpointercapture={hand.end_stroke()}
    on.blur={hand.let_go()}
    on.keydown.up.prevent={hand.move_aim(:up)}
    on.keydown.down.prevent={hand.move_aim(:down)}
    on.keydown.left.prevent={hand.move_aim(:left)}
    on.keydown.right.prevent={hand.move_aim(:right)}
    on.keydown.enter.prevent={hand.work_at_aim()}
  >
    if hand.aim is not none and hand.tool is :drill(_) { <Guides/> }
    for cell in hand.aimed_cells {
      girth = if hand.tool is :drill(width) { width.girth } else { acorn.fresh_girth }
      <circle class="aim" cx={center_of(cell).x} cy={center_of(cell).y} r={radius_of(girth)}/>
    }
  </svg>
  <p id="trunk-keys" class="sr-only">"Aim with the arrow keys, and use the tool with Enter."</p>
}

// A dot on each tile that has neither a hole nor a mark.
view Guides() {
  cells = List.filled_by(grid.cell_count, cell => cell)
  bare = cells.filter(cell => not world.tree.holes.has(cell) and not world.marks.has(cell))
  dots = bare.map(cell => "M{center_of(cell).svg()}h0")

  <path class="guides" d={dots.join("")}/>
}
