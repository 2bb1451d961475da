// The oak that's on the page, and the only two ways to save it: tending it, and replacing it.
import storage
import ./clock
import ./damage
import ./grove
import ./oak { Oak }
import ./salvage
import ./sketching
import ./starters

// The saved oak is the only one. When another tab changes it, this tab stops its clock and watches.
live saved = storage.slot(
  "oak",
  starters.first_oak(),
  from_text: salvage.read_oak,
  on.outside_change: stand_by(),
)

// A browser has no lock on its storage, so another tab may save over this before hearing of it.
var last_saved_here: Oak? = none

pub live tree = @saved.value
pub live today = @tree.date()
pub live day = @tree.day
pub live marks = @tree.sketch.marks
pub live is_unreadable = @saved.is_unreadable

// Changes the newest saved oak, which another tab may have drilled.
pub fn tend<R: Owned>(change: pure fn(edit Oak) -> R) -> R {
  outcome = @saved.change(it => {
    var changed = copy it
    answer = change(edit changed)
    update(edit it, changed)
    answer
  })

  @last_saved_here = @tree
  outcome
}

// This is a function so that the claim in app.stet can compare the two oaks.
fn update(edit tree: Oak, take changed: Oak) { tree = changed }

pub fn newest_oak() -> Oak {
  @saved.read_again()
  @tree
}

// Returns whether the change was made and saved.
pub fn stand_at(next: Oak, left: Oak) -> Bool {
  claim if result {
    replace_oak(left, next) returned true and not @saved.has_failed
  }

  if not replace_oak(left, next) { return false }
  @last_saved_here = next
  clock.start_at(next)
  sketching.forget_steps()
  not @saved.has_failed
}

// Only replaces the oak `left`, and never one that another tab has saved since.
fn replace_oak(left: Oak, next: Oak) -> Bool {
  claim if result { replace_if_same(_, left, next) returned true }

  @saved.change(it => replace_if_same(edit it, left, next))
}

fn replace_if_same(edit tree: Oak, left: Oak, next: Oak) -> Bool {
  claim result == (old tree == left)
  claim identical(tree, if result { next } else { old tree })

  if tree != left { return false }
  tree = next
  true
}

fn stand_by() {
  clock.stand_by()
  sketching.forget_stale_steps()
  damage.warn_of_chalk()
  own = @last_saved_here.take() else return

  // Someone who has cleared the page's storage doesn't want their oak back.
  if @saved.found is not none { grove.keep_if_lost(own) }
}
