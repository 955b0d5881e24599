// The screen on which a level is played.
import ../rules/level { Level }
import ../state/hand { hand }
import ../state/session { session }
import ../state/slip { slip }
import ./board { Board }
import ./controls { Controls }
import ./scene { Scene }

pub view Play(level: Level) {
  live motion = slip()
  live play = session(level, @motion)
  live grip = hand(@play, @motion)
  live scene = Scene {
    level,
    drawer: @play.game.drawer(),
    log: @play.game.log,
    outcome: @play.game.outcome(),
  }

  <main>
    <header>
      <h2>{level.title}</h2>
      <p>{level.tip}</p>
    </header>
    <div class="stage"><Board scene={@scene} grip={@grip} motion={@motion}/></div>
    <div class="side"><Controls play={@play}/></div>
  </main>
}
