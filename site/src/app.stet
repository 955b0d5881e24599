import ./levels/chapters { levels }
import ./rules/game { Game }
import ./views/board { Board }
import ./views/scene { Scene }

view Page() {
  live game = Game(levels[23])

  <main style.--board-height="80dvh">
    <Board
      scene={Scene {
        level: @game.level,
        drawer: @game.drawer(),
        log: @game.log,
        outcome: :playing,
      }}
    />
  </main>
}
