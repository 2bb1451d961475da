// Holes never close, so the sketch is only drilled after a yes.
import widgets/dialog
import widgets/toasts
import ./dialogs
import ./oak { Mismatch }
import ./sketching
import ./stroke
import ./work
import ./world

table explanation(mismatch: Mismatch) -> Str {
  :another_oak    => "Nothing was drilled, since the page is now at another oak."
  :changed_sketch => "Nothing was drilled, since the sketch has changed. Have another look."
}

pub action ask_to_drill() {
  skip if running

  stroke.end()
  seen = world.newest_oak()
  if seen.sketch.marks.is_empty() { return }
  dialogs.show(:question)
  agrees = await dialog.confirm(
    "Drill {seen.sketch.marks.size.with_noun("hole", "holes")}?",
    detail: "The bird will drill every chalk mark. Holes never close, so this can't be undone.",
    accept: "Yes, drill",
    decline: "No, not yet",
    is_destructive: true,
  )

  dialogs.close()
  if not agrees { return }
  if work.drill_sketch(seen) is some(mismatch) {
    toasts.show(explanation(mismatch), kind: :warning, duration: 10s)
  } else {
    sketching.end_preview()
  }
}
