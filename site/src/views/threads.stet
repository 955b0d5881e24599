import ./geometry { Point, center }
import ./scene { Scene }

// How far short of a face a thread stops, and how far it bows.
const clearance = 29.0
const bow = 26.0

// An arrow for each link of a leak that had happened by this scene. Links from earlier moves are
// dotted, since their two ends may have parted.
pub view Threads(scene: Scene) {
  <marker
    id="arrowhead"
    viewBox="0 0 10 10"
    refX="6"
    refY="5"
    markerWidth="3.4"
    markerHeight="3.4"
    orient="auto"
  >
    <path d="M0 0L10 5L0 10Z"/>
  </marker>
  for i, chain in scene.chains key i {
    for link in chain if link.move_number <= scene.move_number key link.listener {
      teller = link.teller else continue
      <path
        class="thread"
        class.earlier={link.move_number < scene.move_number}
        data-link="{teller.name} {link.listener.name}"
        d={curve(center(scene.drawer.spots[teller]), center(scene.drawer.spots[link.listener]))}
      />
    }
  }
}

fn curve(from: Point, to: Point) -> Text {
  face = -24.0
  length = (to.x - from.x).hypot(to.y - from.y)
  (x, y) = ((to.x - from.x) / length, (to.y - from.y) / length)
  start = "{from.x + x * clearance} {from.y + y * clearance + face}"
  middle = "{(from.x + to.x) / 2.0 + y * bow} {(from.y + to.y) / 2.0 - x * bow + face}"
  end = "{to.x - x * (clearance + 6.0)} {to.y - y * (clearance + 6.0) + face}"
  "M{start}Q{middle} {end}"
}
