// The open drawer, seen from above.
import router
import ../rules/drawer { Drawer }
import ../rules/hint { Hint }
import ../state/hand { hand }
import ../state/gliding { slip }
import ./flights { Flights }
import ./geometry { places, spot_height, spot_width }
import ./guides { Guides, Suggestion }
import ./nests { Nests }
import ./piece { Piece }
import ./scene { Scene }
import ./threads { Threads }
import ./win { Confetti }
import ./words { description }

pub view Board(scene: Scene, grip: hand, motion: slip, hint: Hint?) {
  live width = F64(scene.drawer.columns) * spot_width
  live height = F64(scene.drawer.rows) * spot_height

  // While a line is held, the nests show who would nestle if it were let go.
  live at_rest = if grip.pending is some(move) { scene.drawer.after(move) } else { scene.drawer }

  <div class="drawer" style.--aspect={@width / @height}>
    <div class="walls">
      <svg
        id="board"
        class.playable={scene.outcome == :playing}
        viewBox="0 0 {@width} {@height}"
        role="application"
        aria-label="The drawer. Arrow keys move, and Space picks up and lets go."
        aria-describedby="under-cursor"
        tabindex="0"
        autofocus={router.arrival != :loaded}
        on.keydown={if event.key == "Escape" { grip.give_up() } else { grip.key_down(event) }}
        on.blur={grip.give_up()}
        on.pointerdown={grip.pointer_down(event)}
        on.pointermove={grip.pointer_move(event)}
        on.pointerup={grip.pointer_up(event)}
        on.pointercancel={grip.pointer_cancel(event)}
        on.lostpointercapture={grip.pointer_cancel(event)}
        on.contextmenu={grip.menu_opened()}
      >
        <Stitching drawer={scene.drawer}/>
        <Nests drawer={@at_rest}/>
        <Guides drawer={scene.drawer} grip={grip}/>
        for utensil, spot in scene.drawer.spots {
          for i, at in places(scene.drawer, spot, motion.line, motion.offset) key i {
            <Piece scene={scene} utensil={utensil} at={at}/>
          }
        }
        if hint is some(:go_on(way)) { <Suggestion drawer={scene.drawer} move={way.first}/> }
        <Flights scene={scene}/>
        <Threads scene={scene}/>
        if scene.outcome == :won { <Confetti/> }
      </svg>
    </div>
    <div class="front"></div>
    <p id="under-cursor" class="sr-only" aria-live="polite">
      {description(Scene { ..scene, drawer: @at_rest }, grip.cursor)}
    </p>
  </div>
}

view Stitching(drawer: Drawer) {
  <g class="stitching">
    for row in 1..drawer.rows {
      <line x2="100%" y1={F64(row) * spot_height} y2={F64(row) * spot_height}/>
    }
    for column in 1..drawer.columns {
      <line y2="100%" x1={F64(column) * spot_width} x2={F64(column) * spot_width}/>
    }
  </g>
}
