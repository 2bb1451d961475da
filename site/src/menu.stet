// The buttons for everything that isn't the oak itself.
import icons { Icon }
import ./dialogs
import ./grove_dialog { GroveDialog }
import ./help_dialog { HelpDialog }
import ./sharing
import ./sound

pub view Menu() {
  if dialogs.shown == :help { <HelpDialog on.close={dialogs.close()}/> }
  if dialogs.shown == :grove { <GroveDialog on.close={dialogs.close()}/> }
  <div class="panel menu">
    <button class="walk" on.click={dialogs.show(:grove)}>
      <Icon name={icons.trees}/>"Another oak"
    </button>
    <button
      class="icon"
      aria-label="Copy a link"
      data-tip="Copy a link to this picture"
      on.click={sharing.copy_link()}
    >
      <Icon name={icons.link}/>
    </button>
    <button
      class="icon"
      aria-label="Sound"
      data-tip="Sound"
      aria-pressed={sound.is_on}
      on.click={sound.toggle()}
    >
      <Icon name={if sound.is_on { icons.volume_2 } else { icons.volume_x }}/>
    </button>
    <button class="icon" aria-label="Help" data-tip="How it works" on.click={dialogs.show(:help)}>
      <Icon name={icons.info}/>
    </button>
  </div>
}
