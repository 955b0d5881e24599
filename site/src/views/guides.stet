// The marks on the felt that show what the hand is doing, and what it might do.
import ../rules/drawer { Drawer, Line, Move, Spot }
import ../state/hand { hand }
import ./geometry { spot_height, spot_width }

pub view Guides(drawer: Drawer, grip: hand) {
  if grip.pending is some(move) {
    <Lane line={move.line}/>
  } else if grip.picked is some(picked) {
    <Lane line={picked.line(:row)}/>
    <Lane line={picked.line(:column)}/>
    for row in 0..drawer.rows {
      for column in 0..drawer.columns if (row == picked.row) != (column == picked.column) {
        <Frame class="destination" spot={Spot { row, column }}/>
      }
    }
  }
  <Frame class={if grip.picked is none { "cursor" } else { "picked" }} spot={grip.cursor}/>
}

view Lane(line: Line) {
  match line.axis {
    :row => <rect class="lane" y={F64(line.index) * spot_height} width="100%" height={spot_height}/>
    :column => <rect
      class="lane"
      x={F64(line.index) * spot_width}
      width={spot_width}
      height="100%"
    />
  }
}

view Frame(spot: Spot, ...rect) {
  <rect
    x={F64(spot.column) * spot_width + 4.0}
    y={F64(spot.row) * spot_height + 3.0}
    width={spot_width - 8.0}
    height={spot_height - 6.0}
    rx="14"
    ...
  />
}

// Outlines a line, with a chevron at its leading end for each spot that it should slide.
pub view Suggestion(drawer: Drawer, move: Move) {
  live end = if move.distance > 0 { F64(drawer.length(move.line.axis)) - 0.14 } else { 0.14 }
  live middle = F64(move.line.index) + 0.5
  live placing = match move.line.axis {
    :row => "translate({@end * spot_width} {@middle * spot_height})"
    :column => "translate({@middle * spot_width} {@end * spot_height}) rotate(90)"
  }

  <g class="suggestion">
    <Lane line={move.line}/>
    <g transform="{@placing} scale({move.distance.clamp(-1, 1)} 1)">
      for i in 0..move.distance.abs() { <path d="M{-5 - 14 * i}-13l11 13l-11 13"/> }
    </g>
  </g>
}
