import ./acorn_art { AcornTemplate }
import ./almanac { Almanac }
import ./bustle { Bustle }
import ./calendar { month_of }
import ./mosaic { Mosaic }
import ./scenery { Scenery }
import ./toolbox { Toolbox }
import ./trunk { Trunk }
import ./undergrowth { Undergrowth }
import ./world

view Page() {
  <main class="page {month_of(world.day).name}">
    <AcornTemplate/>
    <div class="side-column">
      <header class="panel masthead">
        <h1>"The Acorn Mosaic"</h1>
        <p>
          "Acorns change color as they shrink, so the holes you drill are a picture waiting to ripen."
        </p>
      </header>
      <Toolbox/>
    </div>
    <div class="scene">
      <Scenery/>
      <Mosaic/>
      <Undergrowth/>
      <Bustle/>
      <Trunk/>
    </div>
    <div class="side-column">
      <Almanac/>
    </div>
  </main>
}
