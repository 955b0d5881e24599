import router
import ./levels/chapters { levels }
import ./views/play { Play }

view Page() {
  live number = (router.query("level")?.to_int() else 1).clamp(1, levels.size)

  <Play key={@number} level={levels[@number - 1]}/>
}
