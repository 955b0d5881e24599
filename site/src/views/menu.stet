// The choice of levels. They're all open from the start.
import time
import widgets/dialog
import ../levels/chapters { chapters, levels }
import ../levels/daily
import ../rules/drawer { Move }
import ../rules/level { Level }
import ../rules/sitting { game_to_resume }
import ../state/calendar
import ../state/drawer_ids { day_id, level_id }
import ../state/kept_games
import ../state/picks
import ../state/progress
import ./dialog_header { DialogHeader }
import ./stars { Stars }
import ./words { summary }

pub view Menu(current: Int?, on.close) {
  <dialog.Dialog class="menu" aria-label="Drawers" on.close={on.close()}>
    <DialogHeader title="Pick a drawer" on.close={on.close()}/>
    <div class="chest">
      for chapter in chapters key chapter.first {
        <section>
          <h3>{chapter.title}</h3>
          for number in chapter.first..=chapter.last {
            <DrawerLink
              href="?level={number}"
              aria-current={if number == current { "page" }}
              id={level_id(number)}
              deal={() => levels[number - 1]}
              stars={progress.stars[number - 1]}
              on.close={on.close()}
            >
              <b>{number}</b>" "{levels[number - 1].title}
            </DrawerLink>
          }
        </section>
      }
    </div>
    <section class="daily">
      <h3>"A new one every day"</h3>
      <Today key="{calendar.today}" day={calendar.today} on.close={on.close()}/>
    </section>
  </dialog.Dialog>
}

view Today(day: time.Date, on.close) {
  <DrawerLink
    href="?day={day}"
    id={day_id(day)}
    deal={() => daily.level_for(day)}
    stars={none}
    on.close={on.close()}
  >
    <b>"Today’s junk drawer"</b>
    if progress.best(day_id(day)) is some(count) { " · done in {count}" }
  </DrawerLink>
}

// Shows how a drawer's kept game stands, and opens that very game when it's picked.
view DrawerLink(id: Str, deal: fn() -> Level, stars: Int?, children: view(), on.close, ...a) {
  // This is read each time that the menu opens, so it has what other tabs have played.
  var moves = kept_games.moves_of(id)

  fn follow(click: PointerEvent) {
    // With one of these keys down, the browser takes the link elsewhere, and this tab's game stays.
    if not (click.ctrl or click.meta or click.shift or click.alt) { picks.hand_over(id, @moves) }
    on.close()
  }

  <a on.click={follow(event)} ...>
    <span class="label">children()</span>
    <span class="record">
      if stars is some(count) { <Stars count={count}/> }
      // Dealing a day's drawer takes a while, so that's done only if it has a game.
      if not @moves.is_empty() { <KeptGame level={deal()} moves={@moves}/> }
    </span>
  </a>
}

view KeptGame(level: Level, moves: [Move]) {
  game = game_to_resume(level, moves) else return

  <span class="kept">{summary(game)}</span>
}
