// The page's title, and the buttons that aren't about one plant.
import icons { Icon }
import ./help { Help }
import ./picker { Picker }
import ./sound

pub view Masthead() {
  var shows_help = false
  var shows_picker = false
  sound_label = if sound.is_muted { "Turn the sound on" } else { "Turn the sound off" }

  <div class="masthead">
    <h1>"Pools for the Tadpoles"</h1>
    <button class="ghost" on.click={@shows_picker = true}>
      <Icon name={icons.sprout}/>"Plants"
    </button>
    <button
      class="ghost icon"
      aria-label={sound_label}
      data-tip={sound_label}
      on.click={sound.toggle()}
    >
      <Icon name={if sound.is_muted { icons.volume_x } else { icons.volume_2 }}/>
    </button>
    <button
      class="ghost icon"
      aria-label="How to play"
      data-tip="How to play"
      on.click={@shows_help = true}
    >
      <Icon name={icons.circle_question_mark}/>
    </button>
  </div>
  if @shows_picker { <Picker on.close={@shows_picker = false}/> }
  if @shows_help { <Help on.close={@shows_help = false}/> }
}
