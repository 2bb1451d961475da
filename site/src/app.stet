import ./scenery { Scenery }

view Page() {
  <main class="page october">
    <div class="scene"><Scenery/></div>
  </main>
}
