import ../rules/drawer { Drawer }
import ./geometry { center, spot_height, spot_width }

const margin = 4.0

// A patch under each nestled pair. They overlap, so that a group lies on one patch.
pub view Nests(drawer: Drawer) {
  <g class="nests">
    for a, here in drawer.spots {
      for b, there in drawer.spots if Int(a) < Int(b) and drawer.nestles(a, b) {
        (from, to) = (center(here), center(there))
        <rect
          class="nest"
          data-pair="{a.name} {b.name}"
          x={min(from.x, to.x) - spot_width / 2.0 + margin}
          y={min(from.y, to.y) - spot_height / 2.0 + margin}
          width={(from.x - to.x).abs() + spot_width - 2.0 * margin}
          height={(from.y - to.y).abs() + spot_height - 2.0 * margin}
          rx="30"
        />
      }
    }
  </g>
}
