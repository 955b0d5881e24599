// The open drawer, seen from above.
import ../rules/drawer { Drawer }
import ./geometry { center, spot_height, spot_width }
import ./nests { Nests }
import ./piece { Piece }
import ./scene { Scene }

pub view Board(scene: Scene) {
  live width = F64(scene.drawer.columns) * spot_width
  live height = F64(scene.drawer.rows) * spot_height

  <div class="drawer" style.--aspect={@width / @height}>
    <div class="walls">
      <svg id="board" viewBox="0 0 {@width} {@height}" role="img" aria-label="The drawer">
        <Stitching drawer={scene.drawer}/>
        <Nests drawer={scene.drawer}/>
        for utensil, spot in scene.drawer.spots {
          <Piece scene={scene} utensil={utensil} at={center(spot)}/>
        }
      </svg>
    </div>
    <div class="front"></div>
  </div>
}

view Stitching(drawer: Drawer) {
  <g class="stitching">
    for row in 1..drawer.rows {
      <line x2="100%" y1={F64(row) * spot_height} y2={F64(row) * spot_height}/>
    }
    for column in 1..drawer.columns {
      <line y2="100%" x1={F64(column) * spot_width} x2={F64(column) * spot_width}/>
    }
  </g>
}
