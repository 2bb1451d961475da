// The panel for the sketch as a whole.
import icons { Icon }
import ./sketching
import ./world

pub view Sketchpad() {
  <section class="panel sketchpad" aria-label="The sketch">
    <header>
      <h2>{world.marks.size.with_noun("mark", "marks")}</h2>
      <label>
        <input
          type="checkbox"
          role="switch"
          checked={sketching.is_previewing}
          on.change={sketching.toggle_preview()}
        />
        "See it ripe"
      </label>
    </header>
    <div class="steps">
      <button
        class="icon"
        aria-label="Undo"
        data-tip="Undo"
        disabled={not sketching.can_undo}
        on.click={sketching.step_back()}
      >
        <Icon name={icons.undo_2}/>
      </button>
      <button
        class="icon"
        aria-label="Redo"
        data-tip="Redo"
        disabled={not sketching.can_redo}
        on.click={sketching.step_forward()}
      >
        <Icon name={icons.redo_2}/>
      </button>
      <button class="wipe" disabled={world.marks.is_empty()} on.click={sketching.wipe()}>
        "Wipe the sketch"
      </button>
    </div>
  </section>
}
