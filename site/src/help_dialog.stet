import widgets/dialog
import widgets/shortcuts
import ./acorn { fresh_girth }
import ./acorn_art { Nut }
import ./keys
import ./stage { Point }

pub view HelpDialog(on.close) {
  <dialog.Dialog class="help" aria-label="How it works" on.close={on.close()}>
    <h2 tabindex="-1" autofocus>"How it works"</h2>
    <svg viewBox="0 0 400 36" role="img" aria-label="An acorn shrinking, week by week">
      for week in 0..12 {
        <Nut at={Point(18.0 + F64(week) * 33.5, 18)} girth={fresh_girth - week * 7}/>
      }
    </svg>
    <p>
      "An acorn is green for twenty days, then gold, then russet, then brown, and each color fits "
      "one width of hole. When it rattles, the woodpecker hurries it to a tighter hole. If none is "
      "free, it drops."
    </p>
    <p>
      "Drill a picture, and press fresh acorns into its widest holes. The bird adds any others that "
      "it needs from the basket, so that it comes right from 15 to 19 November. For a challenge, "
      "turn off “The bird presses too” and time them all yourself."
    </p>
    <p>
      "Click or tap a tile of the year wheel to go on to its date and pause there. The star is "
      "15 November. Time never goes back, so a date that has passed is next year's. Today's own "
      "tile only pauses."
    </p>
    <p>
      "With a finger, tap the trunk or begin a stroke sideways. Scrolling, stopping a scroll and "
      "pinching use no tool. While you're zoomed in, a drag only moves the view, and a tap uses the "
      "tool. With a mouse, a click is for the tile that's ringed or lit."
    </p>
    <h3>"Sketching in chalk"</h3>
    <p>
      "Holes never close, so try a picture out with “Chalk first”. The four widths then leave marks, "
      "which stay with their oak. Chalk over a mark to change it, remove it with “Rub out”, or remove "
      "them all with “Wipe the sketch”. Undo and Redo step through your strokes and wipes, until "
      "you drill, walk, reload or change the sketch in another tab."
    </p>
    <p>
      "“See it ripe” previews every hole and mark with its acorn, while the calendar waits. When you "
      "like what you see, “Drill the sketch” asks first, and then the bird drills every mark."
    </p>
    <p>
      "With either switch on, the forecast tells what the holes and marks would bring from "
      "1 September through 15 November, if the bird did the pressing: moves from hole to hole, acorns "
      "that drop, and acorns that go in already dry. If any drop or go in dry, it names the extra "
      "holes that would give each width as many as the next tighter one."
    </p>
    <h3>"Keys"</h3>
    <p>
      "Tab reaches every button and switch. On the trunk, the arrow keys aim and Enter uses the tool. "
      "On the wheel, the left and right arrows light a tile and Enter goes to it. "
      "These keys work anywhere:"
    </p>
    <shortcuts.Sheet class="keys" commands={keys.commands}/>
    <footer><button class="primary" on.click={on.close()}>"Back to the oak"</button></footer>
  </dialog.Dialog>
}
