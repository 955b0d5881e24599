import router
import site
import ./levels/chapters { chapter_of, levels }
import ./state/progress
import ./views/play { Play }
import ./views/win { Onward }

const config = site.Config { base: "./" }

view Page() {
  // This is read only once, so that winning a level doesn't whisk it away.
  var first_unsolved = progress.first_unsolved

  live asked_for = router.query("level")?.to_int()
  live number = if @asked_for is some(asked) and 1 <= asked <= levels.size {
    asked
  } else {
    @first_unsolved
  }

  <Numbered key={@number} number={@number}/>
}

view Numbered(number: Int) {
  live onward = if number < levels.size {
    Onward { label: "Next drawer", address: "?level={number + 1}" }
  } else {
    Onward { label: "Back to the start", address: "?level=1" }
  }

  <Play
    level={levels[number - 1]}
    id={progress.level_id(number)}
    number={number}
    caption="Drawer {number} of {levels.size} · {chapter_of(number)?.title else ""}"
    onward={@onward}
  />
}
