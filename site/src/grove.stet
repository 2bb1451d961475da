// The other oaks. Holes never close, so a new picture needs a new tree, and the old one is kept
// here.
import json { Json }
import storage
import ./oak { Oak }
import ./starters
import ./world

data Grove { oaks: List<Oak> }
Grove is Json

live saved = storage.slot("grove", Grove { oaks: [starters.oak_with(starters.sunflower)] })

pub live others = @saved.value.oaks

// Each oak is saved in its new place before it leaves the old one, so that full storage can't lose
// it.
pub fn walk_to(next: Oak) {
  here = copy world.tree
  if not here.holes.is_empty() {
    @saved.change(it => it.oaks.insert(0, here))
    if @saved.has_failed { return forget(here) }
  }

  if world.stand_at(next) { forget(next) }
}

fn forget(tree: Oak) {
  @saved.change(it => {
    if it.oaks.find(tree) is some(at) { _ = it.oaks.remove(at) }
  })
}
