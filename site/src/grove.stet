// The other oaks. Holes never close, so a new picture needs a new tree, and the old one is kept
// here.
import json { Json }
import storage
import ./oak { Oak }
import ./starters
import ./world

data Grove { oaks: List<Oak> }
Grove is Json { is_saved = true }

// An oak that's damaged is left out, so that it doesn't take the others with it.
fn read_grove(text: Str) -> Grove? {
  if json.try_decode<Grove>(text) is some(whole) { return whole }
  document = try json.parse_object(text)
  entries = try document.at("oaks").as_list()
  Grove { oaks: entries.filter_map(entry => json.try_decode<Oak>(entry.json())) }
}

live saved = storage.slot(
  "grove",
  Grove { oaks: [starters.oak_with(starters.sunflower)] },
  from_text: read_grove,
)

pub live others = @saved.value.oaks

// Each oak is saved in its new place before it leaves the old one, so that full storage can't lose
// it.
pub fn walk_to(next: Oak) {
  here = copy world.tree
  if not here.holes.is_empty() {
    @saved.change(it => it.oaks.insert(0, here))
    if @saved.has_failed { return forget(here) }
  }

  if world.stand_at(next) { forget(next) }
}

fn forget(tree: Oak) {
  @saved.change(it => {
    if it.oaks.find(tree) is some(at) { _ = it.oaks.remove(at) }
  })
}
