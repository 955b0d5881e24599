import locale
import router
import site
import time
import ./levels/chapters { chapter_of, levels }
import ./levels/daily
import ./state/calendar
import ./state/drawer_ids { day_id, level_id }
import ./state/kept_games
import ./state/progress
import ./state/sound
import ./views/play { Play }
import ./views/win { Onward }

const config = site.Config { base: "./" }

// Whatever handler is added, only these three write to storage. What they write is only tested.
claim never uses Storage.set except [kept_games.keep, progress.record_win, sound.toggle]

view Page() {
  // This is read only once, so that winning a level doesn't whisk it away.
  var first_unsolved = progress.first_unsolved

  live asked_for = router.query("level")?.to_int()
  live number = if @asked_for is some(asked) and 1 <= asked <= levels.size {
    asked
  } else {
    @first_unsolved
  }

  live day = time.Date.parse(router.query("day") else "")

  if @day is some(day) {
    <Daily key="{day}" day={day}/>
  } else {
    <Numbered key={@number} number={@number}/>
  }
}

view Numbered(number: Int) {
  live onward = if number < levels.size {
    Onward { label: "Next drawer", address: "?level={number + 1}" }
  } else {
    Onward { label: "Today’s junk drawer", address: "?day={calendar.today}" }
  }

  <Play
    level={levels[number - 1]}
    id={level_id(number)}
    number={number}
    caption="Drawer {number} of {levels.size} · {chapter_of(number)?.title else ""}"
    onward={@onward}
  />
}

view Daily(day: time.Date) {
  live level = daily.level_for(day)
  live onward = Onward { label: "The day before", address: "?day={day.plus_days(-1) else day}" }

  <Play level={@level} id={day_id(day)} number={none} caption={locale.date(day)} onward={@onward}/>
}
