import widgets/dialog
import widgets/shortcuts
import ./acorn { fresh_girth }
import ./acorn_art { Nut }
import ./keys
import ./stage { Point }

pub view HelpDialog(on.close) {
  <dialog.Dialog aria-label="How it works" on.close={on.close()}>
    <h2 tabindex="-1" autofocus>"How it works"</h2>
    <svg viewBox="0 0 400 36" role="img" aria-label="An acorn shrinking, week by week">
      for week in 0..12 {
        <Nut at={Point(18.0 + F64(week) * 33.5, 18)} girth={fresh_girth - week * 7}/>
      }
    </svg>
    <p>
      "An acorn is green for twenty days, then gold, then russet, then brown, and each color fits "
      "one width of hole. When it rattles, the woodpecker hurries it to a tighter hole. If none is "
      "free, it drops."
    </p>
    <p>
      "Drill a picture, and press fresh acorns into its widest holes. The bird adds any others that "
      "it needs from the basket, so that it comes right from 15 to 19 November. For a challenge, "
      "turn off “The bird presses too” and time them all yourself."
    </p>
    <p>"On the trunk, the arrow keys aim and Enter uses the tool. These keys work anywhere:"</p>
    <shortcuts.Sheet commands={keys.commands}/>
    <footer><button class="primary" on.click={on.close()}>"Back to the oak"</button></footer>
  </dialog.Dialog>
}
