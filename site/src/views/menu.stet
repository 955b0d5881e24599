// The choice of levels. They're all open from the start.
import widgets/dialog
import ../levels/chapters { chapters, levels }
import ../state/calendar
import ../state/progress
import ./dialog_header { DialogHeader }
import ./stars { Stars }

pub view Menu(current: Int?, on.close) {
  <dialog.Dialog class="menu" aria-label="Drawers" on.close={on.close()}>
    <DialogHeader title="Pick a drawer" on.close={on.close()}/>
    <div class="chest">
      for chapter in chapters key chapter.first {
        <section>
          <h3>{chapter.title}</h3>
          for number in chapter.first..=chapter.last {
            <a
              href="?level={number}"
              aria-current={if number == current { "page" }}
              on.click={on.close()}
            >
              <span class="label"><b>{number}</b>" "{levels[number - 1].title}</span>
              <Stars count={progress.stars[number - 1]}/>
            </a>
          }
        </section>
      }
    </div>
    <section class="daily">
      <h3>"A new one every day"</h3>
      <a href="?day={calendar.today}" on.click={on.close()}>
        <span class="label">
          <b>"Today’s junk drawer"</b>
          if progress.best(progress.day_id(calendar.today)) is some(count) { " · done in {count}" }
        </span>
      </a>
    </section>
  </dialog.Dialog>
}
