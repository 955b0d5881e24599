import icons { Icon }
import ../rules/cutlery { Rumor }
import ../rules/game { Game }
import ./stars { Stars }

// Where to go after a win.
pub data Onward { label: Text, address: Href }

fn praise(game: Game) -> Text {
  (count, level) = (game.moves.size, game.level)
  made = count.with_noun("move", "moves")
  match level.stars(count) {
    3 => "Done in {made}, and it can’t be done in fewer."
    2 => "Done in {made}, which beats {level.count_to_beat()}. There’s a shorter way still."
    else => "Done in {made}. Can you do it in fewer than {level.count_to_beat()}?"
  }
}

pub view Win(game: Game, onward: Onward) {
  <section class="verdict win" role="alert" aria-label="A win">
    <h3>
      if game.level.is_finale {
        "Surprise! Pip had no idea."
      } else {
        "Pip doesn’t suspect a thing."
      }
    </h3>
    <p>{praise(game)}</p>
    <footer>
      <Stars count={game.level.stars(game.moves.size)}/>
      <a class="button primary" href={onward.address} autofocus>
        {onward.label}<Icon name={icons.arrow_right}/>
      </a>
    </footer>
  </section>
}

pub view Confetti() {
  <g class="confetti">
    for i in 0..60 {
      // These multipliers scatter the scraps without any random numbers.
      <rect
        class="rumor-{Rumor.all[i % Rumor.all.size].name}"
        x="{i * 37 % 100}%"
        y="-14"
        width="7"
        height="12"
        style.--delay="{i * 211 % 900}ms"
        style.--time="{1500 + i * 389 % 1100}ms"
        style.--drift="{i * 53 % 120 - 60}px"
      />
    }
  </g>
}
