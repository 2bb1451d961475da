// The panel for the sketch as a whole.
import icons { Icon }
import ./acorn { Tally, Width }
import ./consent
import ./forecast { extra_holes, forecast_for }
import ./sketching
import ./world

pub view Sketchpad() {
  <section class="panel sketchpad" aria-label="The sketch">
    <header>
      <h2>{world.marks.size.with_noun("chalk mark", "chalk marks")}</h2>
      <label>
        <input
          type="checkbox"
          role="switch"
          checked={sketching.is_previewing}
          on.change={sketching.toggle_preview()}
        />
        "See it ripe"
      </label>
    </header>
    <div class="steps">
      <button
        class="icon"
        aria-label="Undo"
        data-tip="Undo"
        disabled={not sketching.can_undo}
        on.click={sketching.step_back()}
      >
        <Icon name={icons.undo_2}/>
      </button>
      <button
        class="icon"
        aria-label="Redo"
        data-tip="Redo"
        disabled={not sketching.can_redo}
        on.click={sketching.step_forward()}
      >
        <Icon name={icons.redo_2}/>
      </button>
      <button class="wipe" disabled={world.marks.is_empty()} on.click={sketching.wipe()}>
        "Wipe the sketch"
      </button>
    </div>
    <button disabled={world.marks.is_empty()} on.click={consent.ask_to_drill()}>
      <Icon name={icons.bird}/>"Drill the sketch"
    </button>
    if sketching.chalks_first or sketching.is_previewing { <Outlook/> }
  </section>
}

view Outlook() {
  live holes = Tally(world.tree.holes.values() + sketching.finished_marks.values())
  live expected = forecast_for(@holes)
  live has_trouble = @expected.drops > 0 or @expected.dry > 0

  <div class="forecast" role="status">
    <h3>"Forecast for a whole harvest"</h3>
    <ul>
      <li>{@expected.moves.with_noun("move", "moves")}</li>
      <li>{@expected.drops.with_noun("drop", "drops")}</li>
      <li>"{@expected.dry} dry"</li>
    </ul>
    if @has_trouble and advice_on(extra_holes(@holes)) is some(advice) {
      <p class="extra">{advice}</p>
    } else {
      <p>"It counts from 1 September through 15 November."</p>
    }
  </div>
}

fn advice_on(extra: Tally) -> Text? {
  lacking = Width.all.filter(width => extra.of(width) > 0)
  first = try lacking.first()
  var advice =
    "Try " + extra.of(first).with_noun("more {first.name} hole", "more {first.name} holes")
  for width in lacking[1..] {
    joint = if lacking.last() == width { " and" } else { "," }
    advice.add("{joint} {extra.of(width)} more {width.name}")
  }

  advice + "."
}
