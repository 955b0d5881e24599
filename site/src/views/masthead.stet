import icons { Icon }
import ../state/progress
import ../state/sound
import ./figure { Portrait }
import ./help { Help }
import ./menu { Menu }

pub view Masthead(current: Int?) {
  var is_choosing = false
  var is_helping = false

  <header class="masthead">
    <Portrait utensil={:ada} mood={:sly}/>
    <h1>"Gossip " <i>"in the"</i> " Drawer"</h1>
    <nav>
      <button aria-label="Drawers" on.click={@is_choosing = true}>
        <Icon name={icons.layout_grid}/>
        <span class="wide-only">"Drawers"</span>
        <span id="star-total" class="wide-only">
          "★ {progress.stars.sum()}/{progress.stars.size * 3}"
        </span>
      </button>
      <button class="ghost icon" aria-label="How to play" on.click={@is_helping = true}>
        <Icon name={icons.circle_question_mark}/>
      </button>
      <button
        class="ghost icon"
        aria-label={if sound.is_muted { "Turn sound on" } else { "Turn sound off" }}
        on.click={sound.toggle()}
      >
        <Icon name={if sound.is_muted { icons.volume_x } else { icons.volume_2 }}/>
      </button>
    </nav>
  </header>
  if @is_choosing {
    <Menu current={current} on.close={@is_choosing = false}/>
  }
  if @is_helping { <Help on.close={@is_helping = false}/> }
}
