import icons { Icon }
import ../state/session { session }

pub view Controls(play: session, best: Int?) {
  <section class="controls" aria-label="Moves">
    <dl>
      <div><dt>"Moves"</dt><dd id="move-count">{play.game.moves.size}</dd></div>
      <div class="target">
        <dt>"To beat"</dt><dd id="to-beat">{play.game.level.count_to_beat()}</dd>
      </div>
      if best is some(count) {
        <div class="target"><dt>"Best"</dt><dd id="best">{count}</dd></div>
      }
    </dl>
    <div class="buttons">
      <Tool
        label="Undo"
        icon={icons.undo_2}
        disabled={not play.can_undo}
        on.click={play.step_back()}
      />
      <Tool
        label="Redo"
        icon={icons.redo_2}
        disabled={not play.can_redo}
        on.click={play.step_forward()}
      />
      <Tool
        label="Restart"
        icon={icons.rotate_ccw}
        disabled={play.game.moves.is_empty()}
        on.click={play.start_over()}
      />
      <Tool
        label="Hint"
        icon={icons.lightbulb}
        disabled={play.game.outcome() != :playing}
        on.click={play.ask_for_hint()}
      />
    </div>
  </section>
}

view Tool(label: Str, icon: icons.Drawing, ...button) {
  <button class="ghost" ...><Icon name={icon}/>{label}</button>
}
