// The panel that shows the date, and sets how time passes.
import icons { Icon }
import ./news { news_of, next_milestone }
import ./world { Pace }
import ./year_wheel { YearWheel }

pub view Almanac() {
  live milestone = next_milestone(world.day)

  <section class="panel almanac" aria-label="The year">
    <YearWheel today={world.today}/>
    <p class="news">{news_of(world.tree, world.looks_whole)}</p>
    <div class="transport">
      <button class="primary" on.click={world.toggle_play()}>
        if world.is_playing {
          <Icon name={icons.pause}/>"Pause"
        } else {
          <Icon name={icons.play}/>"Play"
        }
      </button>
      <div class="segmented" role="group" aria-label="Pace">
        for pace in Pace.all {
          <button aria-pressed={world.pace == pace} on.click={world.set_pace(pace)}>
            "{pace.times}×"
          </button>
        }
      </div>
    </div>
    <button on.click={world.skip_to(@milestone.day)}>
      <Icon name={icons.skip_forward}/>"Skip to {@milestone.title}"
    </button>
  </section>
}
