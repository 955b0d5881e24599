// The choice of levels. They're all open from the start.
import time
import widgets/dialog
import ../levels/chapters { chapters, levels }
import ../levels/daily
import ../rules/drawer { Move }
import ../rules/level { Level }
import ../rules/sitting { game_to_resume }
import ../state/calendar
import ../state/kept_games
import ../state/progress
import ./dialog_header { DialogHeader }
import ./stars { Stars }
import ./words { summary }

pub view Menu(current: Int?, on.close) {
  // This is read each time that the menu opens, so it has what other tabs have played.
  var kept_moves = List.filled_by(levels.size, i => kept_games.moves_of(progress.level_id(i + 1)))

  <dialog.Dialog class="menu" aria-label="Drawers" on.close={on.close()}>
    <DialogHeader title="Pick a drawer" on.close={on.close()}/>
    <div class="chest">
      for chapter in chapters key chapter.first {
        <section>
          <h3>{chapter.title}</h3>
          for number in chapter.first..=chapter.last {
            <a
              href="?level={number}"
              aria-current={if number == current { "page" }}
              on.click={
                hand_over(event, progress.level_id(number), @kept_moves[number - 1])
                on.close()
              }
            >
              <span class="label"><b>{number}</b>" "{levels[number - 1].title}</span>
              <span class="record">
                <Stars count={progress.stars[number - 1]}/>
                if not @kept_moves[number - 1].is_empty() {
                  <KeptGame level={levels[number - 1]} moves={@kept_moves[number - 1]}/>
                }
              </span>
            </a>
          }
        </section>
      }
    </div>
    <section class="daily">
      <h3>"A new one every day"</h3>
      <Today key="{calendar.today}" day={calendar.today} on.close={on.close()}/>
    </section>
  </dialog.Dialog>
}

view Today(day: time.Date, on.close) {
  var moves = kept_games.moves_of(progress.day_id(day))

  <a
    href="?day={day}"
    on.click={
      hand_over(event, progress.day_id(day), @moves)
      on.close()
    }
  >
    <span class="label">
      <b>"Today’s junk drawer"</b>
      if progress.best(progress.day_id(day)) is some(count) { " · done in {count}" }
    </span>
    // Dealing a day's drawer takes a while, so that's done only if it has a game.
    if not @moves.is_empty() { <KeptGame level={daily.level_for(day)} moves={@moves}/> }
  </a>
}

// With one of these keys down, the browser takes the link elsewhere, and this tab's game stays.
fn hand_over(click: PointerEvent, id: Str, moves: [Move]) {
  if not (click.ctrl or click.meta or click.shift or click.alt) { kept_games.pick(id, moves) }
}

view KeptGame(level: Level, moves: [Move]) {
  game = game_to_resume(level, moves) else return

  <span class="kept">{summary(game)}</span>
}
