// Shows each oak as it will look when it's ripe, with its chalk, and lets the person walk to one.
import icons { Icon }
import widgets/dialog
import ./acorn { Width }
import ./calendar { date_of }
import ./chalk_art { Marks }
import ./grove
import ./oak { Oak }
import ./stage { center_of }
import ./world

pub view GroveDialog(on.close) {
  fn choose(tree: Oak) {
    grove.walk_to(tree)
    on.close()
  }

  <dialog.Dialog class="grove" aria-label="The grove" on.close={on.close()}>
    <h2>"The grove"</h2>
    <p>"A new picture needs a new tree. Each oak waits just as you left it."</p>
    <div class="oaks">
      <Choice tree={world.tree} note="You're here" aria-current="true" on.click={on.close()}/>
      for i, tree in grove.others key i {
        <Choice tree={tree} note={date_of(tree.day)} on.click={choose(tree)}/>
      }
      <button class="plain choice" aria-label="A bare oak" on.click={choose(Oak())}>
        <span class="thumbnail"><Icon name={icons.plus}/></span>
        <b>"A bare oak"</b>
        <small>"Drill your own"</small>
      </button>
    </div>
    <footer><button on.click={on.close()}>"Stay here"</button></footer>
  </dialog.Dialog>
}

view Choice(tree: Oak, note: Str, ...button) {
  <button class="plain choice" ...>
    <Thumbnail tree={tree}/>
    <b>{tree.holes.size.with_noun("hole", "holes")}</b>
    <span class="mark-count">{tree.sketch.marks.size.with_noun("mark", "marks")}</span>
    <small>{note}</small>
  </button>
}

view Thumbnail(tree: Oak) {
  <svg class="thumbnail" viewBox="10 126 700 700" aria-hidden="true">
    for width in Width.all {
      cells = tree.holes.keys().filter(cell => tree.holes.get(cell) == width)
      <path class={width.name} d={cells.map(cell => "M{center_of(cell).svg()}h0").join("")}/>
    }
    <Marks marks={tree.sketch.marks}/>
  </svg>
}
