// The buttons for everything that isn't the oak itself.
import icons { Icon }
import ./grove_dialog { GroveDialog }
import ./hand
import ./help_dialog { HelpDialog }
import ./sharing
import ./sound

pub view Menu() {
  var shows_grove = false
  var shows_help = false

  fn close_dialog() {
    @shows_grove = false
    @shows_help = false
    hand.wait_out_double_click()
  }

  if @shows_help { <HelpDialog on.close={close_dialog()}/> }
  if @shows_grove { <GroveDialog on.close={close_dialog()}/> }
  <div class="panel menu">
    <button class="walk" on.click={@shows_grove = true}>
      <Icon name={icons.trees}/>"Another oak"
    </button>
    <button
      class="icon"
      aria-label="Copy a link"
      data-tip="Copy a link to this picture"
      on.click={sharing.copy_link()}
    >
      <Icon name={icons.link}/>
    </button>
    <button
      class="icon"
      aria-label="Sound"
      data-tip="Sound"
      aria-pressed={sound.is_on}
      on.click={sound.toggle()}
    >
      <Icon name={if sound.is_on { icons.volume_2 } else { icons.volume_x }}/>
    </button>
    <button class="icon" aria-label="Help" data-tip="How it works" on.click={@shows_help = true}>
      <Icon name={icons.info}/>
    </button>
  </div>
}
