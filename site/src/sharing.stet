// A link carries a picture's holes to a friend, who gets an oak of their own that's drilled the
// same.
import browser
import router
import widgets/toasts
import ./grove
import ./pattern
import ./starters
import ./world

pub action copy_link() {
  skip if running

  here = "{window.location.origin}{window.location.pathname}"
  if await Clipboard.write("{here}?picture={pattern.to_link(world.tree.holes)}") {
    toasts.show("Copied a link to this picture.", kind: :success)
  } else {
    toasts.show("This browser wouldn't copy the link.", kind: :error)
  }
}

pub fn follow_link() {
  letters = router.query("picture") else return

  // Otherwise every reload would walk back to this picture.
  router.replace("/")
  picture = pattern.from_link(letters)
    else return toasts.show("The picture in that link is damaged or cut short.", kind: :warning)

  if picture == world.tree.holes { return }
  known = copy grove.others.first_where(tree => tree.holes == picture)
  grove.walk_to(known else starters.in_october(picture))
}
