import ./acorn_art { AcornTemplate }
import ./calendar { month_of }
import ./mosaic { Mosaic }
import ./scenery { Scenery }
import ./world

view Page() {
  <main class="page {month_of(world.day).name}">
    <AcornTemplate/>
    <div class="scene">
      <Scenery/>
      <Mosaic/>
    </div>
  </main>
}
