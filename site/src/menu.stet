// The buttons for everything that isn't the oak itself.
import icons { Icon }
import ./sound

pub view Menu() {
  <div class="panel menu">
    <button
      class="icon"
      aria-label="Sound"
      data-tip="Sound"
      aria-pressed={sound.is_on}
      on.click={sound.toggle()}
    >
      <Icon name={if sound.is_on { icons.volume_2 } else { icons.volume_x }}/>
    </button>
  </div>
}
