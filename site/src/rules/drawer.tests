const sample = Drawer.from_plan(["ada bea . pip", "fern . cleo .", "kit . . dot"])

fn slide(axis: Axis, index: Int, distance: Int) -> Drawer {
  sample.after(Move { line: Line { axis, index }, distance })
}

test "a row wraps at its ends" {
  expect slide(:row, 0, 1) == Drawer.from_plan(["pip ada bea .", "fern . cleo .", "kit . . dot"])
  expect slide(:row, 1, -1) == Drawer.from_plan(["ada bea . pip", ". cleo . fern", "kit . . dot"])
}

test "a column wraps at its ends" {
  expect slide(:column, 0, 2) == Drawer.from_plan(["fern bea . pip", "kit . cleo .", "ada . . dot"])
}

test "sliding back undoes a slide" (axis: Axis, index: u8, distance: i8) {
  move = Move { line: Line { axis, index: index % 4 }, distance }
  expect sample.after(move).after(Move { ..move, distance: -move.distance }) == sample
}

test "a row and a column go all the way round in different distances" {
  expect sample.is_full_turn(Move { line: Line { axis: :row, index: 0 }, distance: -4 })
  expect not sample.is_full_turn(Move { line: Line { axis: :column, index: 0 }, distance: -4 })
}

test "only sides touch, and not corners or the two ends of a line" {
  expect sample.touches(:ada, :bea) and sample.touches(:ada, :fern)
  expect not sample.touches(:bea, :cleo)
  expect not sample.touches(:ada, :pip) and not sample.touches(:pip, :dot)
  expect not sample.touches(:ada, :ada) and not sample.touches(:ada, :gus)
}

test "only spoons nestle" {
  expect Utensil.all.filter(utensil => sample.is_nestled(utensil)) == [:ada, :bea]
}

test "every different move is listed once" {
  moves = sample.all_moves()
  expect moves.size == 3 * 3 + 4 * 2
  expect moves.all(
    a => not sample.is_full_turn(a) and moves.count(b => sample.after(a) == sample.after(b)) == 1
  )
}
