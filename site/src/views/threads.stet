import ../rules/cutlery { Rumor }
import ../rules/whispers { Whisper }
import ./geometry { Point, center }
import ./piece { NameGap }
import ./scene { Scene }

// How far short of a face a thread stops, how far it bows, and how far it runs from the next.
const clearance = 29.0
const bow = 26.0
const lane_width = 16.0

table arrowhead(rumor: Rumor) -> Literal {
  :party => "url(#arrowhead-party)"
  :cake  => "url(#arrowhead-cake)"
  :gift  => "url(#arrowhead-gift)"
  :fib   => "url(#arrowhead-fib)"
}

// An arrow for each link of a leak that had happened by this scene, in its rumor's color. Links
// from earlier moves are dotted, since their two ends may have parted. They all pass behind the
// names.
pub view Threads(scene: Scene) {
  live links = scene.log.filter(whisper => scene.chains.any(chain => chain.has(whisper)))

  for rumor in Rumor.all {
    <marker
      id="arrowhead-{rumor.name}"
      class="rumor-{rumor.name}"
      viewBox="0 0 10 10"
      refX="6"
      refY="5"
      markerWidth="3.4"
      markerHeight="3.4"
      orient="auto"
    >
      <path d="M0 0L10 5L0 10Z"/>
    </marker>
  }
  <mask id="name-gaps" maskUnits="userSpaceOnUse">
    <rect width="100%" height="100%" fill="white"/>
    for utensil, spot in scene.drawer.spots if not @links.is_empty() {
      <NameGap utensil={utensil} at={center(spot)}/>
    }
  </mask>
  <g mask="url(#name-gaps)">
    for link in @links key (link.listener, link.rumor) {
      teller = link.teller else continue
      from = center(scene.drawer.spots[teller])
      to = center(scene.drawer.spots[link.listener])

      <path
        class="thread rumor-{link.rumor.name}"
        class.earlier={link.move_number < scene.move_number}
        data-link="{teller.name} {link.listener.name}"
        d={curve(from, to, lane(link, @links))}
        marker-end={arrowhead(link.rumor)}
      />
    }
  </g>
}

// The links between two utensils run side by side, each way on the side that it bows to. This is
// how many lanes the link is from the middle, toward that side.
fn lane(link: Whisper, links: [Whisper]) -> F64 {
  alongside = links.filter(other => other.teller == link.teller and other.listener == link.listener)
  oncoming = links.count(other => other.teller == link.listener and link.teller == other.listener)
  place = oncoming + alongside.count(other => Int(other.rumor) > Int(link.rumor))
  F64(place) - F64(oncoming + alongside.size - 1) / 2.0
}

fn curve(from: Point, to: Point, lanes_aside: F64) -> Text {
  face = -24.0
  length = (to.x - from.x).hypot(to.y - from.y)
  (x, y) = ((to.x - from.x) / length, (to.y - from.y) / length)
  (across, down) = (y * lanes_aside * lane_width, face - x * lanes_aside * lane_width)
  start = "{from.x + x * clearance + across} {from.y + y * clearance + down}"
  middle = "{(from.x + to.x) / 2.0 + y * bow + across} {(from.y + to.y) / 2.0 - x * bow + down}"
  end = "{to.x - x * (clearance + 6.0) + across} {to.y - y * (clearance + 6.0) + down}"
  "M{start}Q{middle} {end}"
}
