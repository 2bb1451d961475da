import widgets/toasts
import widgets/tooltips
import ./acorn_art { AcornTemplate }
import ./almanac { Almanac }
import ./bustle { Bustle }
import ./calendar { month_of }
import ./keys
import ./menu { Menu }
import ./mosaic { Mosaic }
import ./scenery { Scenery }
import ./sharing
import ./sound
import ./toolbox { Toolbox }
import ./trunk { Trunk }
import ./undergrowth { Undergrowth }
import ./world

task arrive { sharing.follow_link() }

view Page() {
  <main
    class="page light {month_of(world.day).name}"
    on.pointerup={sound.wake()}
    on.keydown={
      sound.wake()
      keys.press(event)
    }
  >
    <AcornTemplate/>
    <div class="side-column">
      <header class="panel masthead">
        <h1>"The Acorn Mosaic"</h1>
        <p>
          "Acorns change color as they shrink, so the holes you drill are a picture waiting to ripen."
        </p>
      </header>
      <Toolbox/>
    </div>
    <div class="scene">
      <Scenery/>
      <Mosaic/>
      <Undergrowth/>
      <Bustle/>
      <Trunk/>
    </div>
    <div class="side-column">
      <Almanac/>
      <Menu/>
    </div>
    <toasts.ToastList/>
    <tooltips.Tooltips/>
  </main>
}
