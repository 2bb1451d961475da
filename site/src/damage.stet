// Tells the person when the page's saved oak, or its chalk, couldn't be read.
import json
import widgets/toasts
import ./oak { Oak }
import ./salvage
import ./world

task warn_of_oak {
  run while world.is_unreadable

  toasts.show("Your saved oak couldn't be read, so here's the owl.", kind: :warning, duration: 0s)
}

pub fn warn_of_chalk() {
  text = Storage.get(:local, "oak") else return
  if not world.is_unreadable and json.try_decode<Oak>(text) is none {
    toasts.show(salvage.chalk_warning, kind: :warning, duration: 0s)
  }
}
