// The other oaks. Holes never close, so a new picture needs a new tree, and the old one is kept
// here.
import json { Json }
import storage
import widgets/toasts
import ./oak { Oak }
import ./salvage { listed_oaks, read_oak, scattered_oaks }
import ./starters
import ./world

data Grove { oaks: List<Oak> }
Grove is Json { is_saved = true }

fn Grove.add(edit self, tree: Oak) {
  claim identical(@oaks[..], [tree] + old @oaks)

  @oaks.insert(0, tree)
}

// If two oaks are just alike, only the first goes.
fn Grove.remove(edit self, tree: Oak) {
  claim if (old @oaks).find(tree) is some(at) {
    identical(@oaks[..], (old @oaks)[..at] + (old @oaks)[at + 1..])
  } else {
    identical(self, old self)
  }

  if @oaks.find(tree) is some(at) { _ = @oaks.remove(at) }
}

// An oak that's damaged is left out, so that it doesn't take the others with it.
fn read_grove(text: Str) -> Grove? {
  if json.try_decode<Grove>(text) is some(whole) { return whole }
  if listed_oaks(text) is some(entries) {
    return Grove { oaks: entries.filter_map(entry => read_oak(entry)) }
  }

  oaks = scattered_oaks(text).filter_map(entry => read_oak(entry))
  if oaks.is_empty() { none } else { Grove { oaks } }
}

live saved = storage.slot(
  "grove",
  Grove { oaks: [starters.oak_with(starters.sunflower)] },
  from_text: read_grove,
)

pub live others = @saved.value.oaks

task warn_of_damage {
  restart on @others, @saved.is_unreadable

  if Storage.get(:local, "grove") is some(text) and json.try_decode<Grove>(text) is none {
    toasts.show(warning_about(text), kind: :warning, duration: 0s)
  }
}

fn warning_about(damaged: Str) -> Text {
  if listed_oaks(damaged) is some(entries) and entries.all(entry => read_oak(entry) is not none) {
    return salvage.chalk_warning
  }

  "Not every oak in your grove could be read."
}

// Each oak is saved in its new place before it leaves the old one, so that full storage can't lose
// it.
pub fn walk_to(next: Oak) {
  // A tab that was frozen has missed what the others saved.
  was_in_grove = @others.has(next)
  @saved.read_again()
  here = world.newest_oak()
  if was_in_grove and not @others.has(next) {
    return toasts.show("That oak has changed in another tab. Have another look at the grove.")
  }

  if not here.is_blank() and not keep(here) { return forget(here) }
  if world.stand_at(next, here) { forget(next) }
}

// If no saved oak stands in for this one, it's been lost.
pub fn keep_if_lost(tree: Oak) {
  here = world.newest_oak()
  @saved.read_again()
  if here.stands_in_for(tree) or @others.any(other => other.stands_in_for(tree)) { return }
  if not keep(tree) { return forget(tree) }
  toasts.show("One of your pictures had gone missing. It's back in the grove.", duration: 0s)
}

// Returns whether it was saved.
fn keep(tree: Oak) -> Bool {
  claim Grove.add(_, tree) called and result == not @saved.has_failed

  @saved.change(it => it.add(tree))
  not @saved.has_failed
}

fn forget(tree: Oak) { @saved.change(it => it.remove(tree)) }
