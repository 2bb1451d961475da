import widgets/dialog
import widgets/toasts
import widgets/tooltips
import ./acorn_art { AcornTemplate }
import ./almanac { Almanac }
import ./backup
import ./bustle { Bustle }
import ./calendar { month_of }
import ./clock
import ./damage
import ./day_rules
import ./double_click
import ./grove
import ./keys
import ./menu { Menu }
import ./mosaic { Mosaic }
import ./oak { Oak }
import ./scenery { Scenery }
import ./sharing
import ./sketching
import ./sketchpad { Sketchpad }
import ./sound
import ./speaker { BrowserSpeaker, Speaker }
import ./stroke
import ./toolbox { Toolbox }
import ./trunk { Trunk }
import ./undergrowth { Undergrowth }
import ./viewport
import ./world

with Speaker = BrowserSpeaker {}

// Holes never close. Any handler may tend the saved oak, but not so as to close or resize one.
claim before world.update(was, now) { now.has_holes_of(was) }

// Nor may it turn back time, uproot a sapling, or dislodge an acorn without passing a day.
claim before world.update(was, now) { day_rules.only_goes_forward(was, now) }

// Chalk is harmless. Unless a hole is drilled, a change to the sketch changes nothing else.
claim before world.update(was, now) {
  now.sketch == was.sketch or now.differs_only_in_chalk(was) or not was.has_holes_of(now)
}

// An oak that has holes or marks is only replaced once it's been saved in the grove.
claim before world.replace_oak(left, _) {
  (left.holes.is_empty() and left.sketch.marks.is_empty()) or grove.keep(left) returned true
}

// An oak only leaves the grove once it's been saved as the one on the page, or if it's the copy
// that the grove couldn't save.
claim before grove.Grove.remove(_, tree) {
  world.stand_at(tree, _) returned true or grove.keep(tree) returned false
}

// A sketch is only drilled after a yes.
claim before Oak.drill_sketch(_, _) { dialog.confirm returned true }

// There's no other way to save anything.
claim never uses Storage.set except [
  world.tend,
  world.replace_oak,
  grove.keep,
  grove.forget,
  backup.record,
  clock.toggle_bird_presses,
  sketching.toggle_chalk,
  sound.toggle,
]

task arrive {
  clock.start_at(world.tree)
  damage.warn_of_chalk()
  backup.restore()
  sharing.follow_link()
}

view Page() {
  <main
    class="page light {month_of(world.day).name}"
    on.pointerdown={
      if event.touch { viewport.watch() }
      stroke.pointer_down_anywhere(event)
    }
    on.pointerup={sound.wake()}
    on.keydown={
      sound.wake()
      keys.press(event)
    }
  >
    <AcornTemplate/>
    <div class="side-column">
      <header class="panel masthead">
        <h1>"The Acorn Mosaic"</h1>
        <p>
          "Acorns change color as they shrink, so the holes you drill are a picture waiting to ripen."
        </p>
      </header>
      <Toolbox/>
    </div>
    <div class="scene">
      <Scenery/>
      <Mosaic/>
      <Undergrowth/>
      <Bustle/>
      <Trunk/>
    </div>
    <div class="side-column">
      <Sketchpad/>
      <Almanac/>
      <Menu/>
    </div>
    <dialog.ConfirmDialog/>
    <toasts.ToastList on.pointerup={double_click.wait_out()}/>
    <tooltips.Tooltips/>
  </main>
}
