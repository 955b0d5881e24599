// Names the chain of utensils that carried each secret to someone who mustn't hear it.
import icons { Icon }
import ../rules/whispers { Whisper }
import ../state/session { session }
import ./figure { Portrait }
import ./remarks { recollection }
import ./token { InlineToken }

pub view Leak(play: session) {
  // On a narrow screen, the drawer may have scrolled away to make room for this card.
  fn show_moment(link: Whisper) {
    play.recall(:link(link))
    Window.scroll_into_view("board")
  }

  fn take_back() {
    play.step_back()
    Window.focus("board")
  }

  <section class="verdict leak" role="alert" aria-label="A leak">
    for i, chain in play.scene.chains key i {
      last = chain.last() else continue
      <h3>
        <InlineToken rumor={last.rumor}/>"{last.listener.called} heard {last.rumor.as_heard}!"
      </h3>
      <ol class="chain">
        for link in chain key link.listener {
          <Link
            link={link}
            is_last={link == last}
            is_shown={play.recalled == :link(link)}
            on.recall={show_moment(link)}
          />
        }
      </ol>
    }
    <footer>
      <small>"Pick a face to see that moment."</small>
      <button class="primary" autofocus on.click={take_back()}>
        <Icon name={icons.undo_2}/>"Take it back"
      </button>
    </footer>
  </section>
}

view Link(link: Whisper, is_last: Bool, is_shown: Bool, on.recall) {
  <li>
    <button
      class="plain"
      aria-label={recollection(link)}
      aria-pressed={is_shown}
      on.click={on.recall()}
    >
      <Portrait utensil={link.listener} mood={if is_last { :shocked } else { :sly }}/>
      <b>{link.listener.called}</b>
      <small>
        if link.teller is none { "knew" } else { "move {link.move_number}" }
      </small>
    </button>
  </li>
}
