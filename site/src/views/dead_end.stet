// Says why the game can't be won, and offers the way back. Play goes on, so unlike a leak's card,
// it takes no focus. The line under the drawer announces it.
import icons { Icon }
import ../rules/dead_end { DeadEnd }
import ../state/session { session }
import ./token { InlineToken }
import ./words { explanation, headline }

pub view DeadEndCard(play: session, dead_end: DeadEnd) {
  // On a narrow screen, the drawer may have been scrolled away to reach this card.
  fn show_moment() {
    play.recall(:spoiling(dead_end.spoiling_move))
    Window.scroll_into_view("board")
  }

  fn go_back() {
    way = play.way_back else return
    match way {
      :undo(count) => play.step_back(count: count)
      :start_over => play.start_over()
    }

    Window.focus("board")
  }

  <section class="verdict dead-end" aria-label="A dead end">
    <h3>"It’s a dead end."</h3>
    if dead_end.obstacles.is_empty() {
      <p>"You’re cornered: every move leaks."</p>
    }
    for i, obstacle in dead_end.obstacles key i {
      <p>
        <InlineToken rumor={obstacle.rumor}/>
        <span><b>{headline(obstacle)}</b>" {explanation(obstacle)}"</span>
      </p>
    }
    <footer>
      <button
        id="spoiling-move"
        class="ghost"
        aria-pressed={play.recalled is not none}
        on.click={show_moment()}
      >
        <Icon name={icons.eye}/>"Since move {dead_end.spoiling_move}"
      </button>
      <button id="way-back" class="primary" on.click={go_back()}>
        if play.way_back is some(:start_over) {
          <Icon name={icons.rotate_ccw}/>"Restart"
        } else {
          <Icon name={icons.undo_2}/>"Go back"
        }
      </button>
    </footer>
  </section>
}
