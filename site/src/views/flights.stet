import ./geometry { center }
import ./scene { Scene }
import ./token { Token }

// The rumors that are on their way from a teller to a listener.
pub view Flights(scene: Scene) {
  for whisper in scene.in_flight key (whisper.listener, whisper.rumor) {
    teller = whisper.teller else continue
    from = center(scene.drawer.spots[teller])
    to = center(scene.drawer.spots[whisper.listener])

    // Rumors that travel together are staggered, so that none hides another.
    stagger = (F64(Int(whisper.rumor)) - 1.5) * 12.0
    <g transform="translate({to.x + stagger} {to.y - 24.0 + stagger})">
      <g class="flight" style.--from-x="{from.x - to.x}px" style.--from-y="{from.y - to.y}px">
        <Token rumor={whisper.rumor}/>
      </g>
    </g>
  }
}
