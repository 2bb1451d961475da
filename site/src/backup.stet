// A spare copy of the holes in each oak that's been drilled. A crash can undo a minute of ordinary
// saves, but not these. Whole oaks aren't kept this way, since they change many times a second.
import json { Json }
import storage
import ./grid { Cell }
import ./grove
import ./oak { Oak, Picture }
import ./pattern

// Each picture is written as it is in a link.
data Backup { pictures: List<Text> = [] }
Backup is Json

// After a crash, the latest value arrives a moment after the page opens, as an outside change.
live saved = storage.slot("pictures", Backup {}, area: :unsent, on.outside_change: restore())

// The picture takes the place of its copy from before those holes.
pub fn record(picture: Picture, new_holes: [Cell]) {
  var earlier = copy picture
  for cell in new_holes { _ = earlier.swap_remove(cell) }
  (was, now) = (pattern.to_link(earlier), pattern.to_link(picture))
  @saved.change(it => {
    it.pictures.retain(letters => letters != was)
    it.pictures.push(now)
  })
}

pub fn restore() {
  for picture in @saved.value.pictures.filter_map(letters => pattern.from_link(letters)) {
    grove.keep_if_lost(Oak(picture))
  }
}
