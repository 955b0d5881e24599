// The marks on the felt that show what the hand is doing.
import ../rules/drawer { Drawer, Line, Spot }
import ../state/hand { hand }
import ./geometry { spot_height, spot_width }

pub view Guides(drawer: Drawer, grip: hand) {
  if grip.pending is some(move) {
    <Lane line={move.line}/>
  } else if grip.picked is some(picked) {
    <Lane line={picked.line(:row)}/>
    <Lane line={picked.line(:column)}/>
    for row in 0..drawer.rows {
      for column in 0..drawer.columns if (row == picked.row) != (column == picked.column) {
        <Frame class="destination" spot={Spot { row, column }}/>
      }
    }
  }
  <Frame class={if grip.picked is none { "cursor" } else { "picked" }} spot={grip.cursor}/>
}

view Lane(line: Line) {
  match line.axis {
    :row => <rect class="lane" y={F64(line.index) * spot_height} width="100%" height={spot_height}/>
    :column => <rect
      class="lane"
      x={F64(line.index) * spot_width}
      width={spot_width}
      height="100%"
    />
  }
}

view Frame(spot: Spot, ...rect) {
  <rect
    x={F64(spot.column) * spot_width + 4.0}
    y={F64(spot.row) * spot_height + 3.0}
    width={spot_width - 8.0}
    height={spot_height - 6.0}
    rx="14"
    ...
  />
}
