// The panel that shows the date, and sets how time passes.
import icons { Icon }
import ./acting
import ./clock { Pace }
import ./news { news_of, next_milestone }
import ./world
import ./year_wheel { YearWheel }

pub view Almanac() {
  live milestone = next_milestone(world.day)

  <section class="panel almanac" aria-label="The year">
    <YearWheel today={world.today}/>
    <p class="news">{news_of(world.tree, acting.looks_whole)}</p>
    <div class="transport">
      <button class="primary" on.click={clock.toggle_play()}>
        if clock.is_playing {
          <Icon name={icons.pause}/>"Pause"
        } else {
          <Icon name={icons.play}/>"Play"
        }
      </button>
      <div class="segmented" role="group" aria-label="Pace">
        for pace in Pace.all {
          <button aria-pressed={clock.pace == pace} on.click={clock.set_pace(pace)}>
            "{pace.times}×"
          </button>
        }
      </div>
    </div>
    <button on.click={clock.skip_to(@milestone.day)}>
      <Icon name={icons.skip_forward}/>"Skip to {@milestone.title}"
    </button>
  </section>
}
