import ../rules/cutlery { Utensil }

fn link(teller: Utensil?, listener: Utensil) -> Text {
  recollection(Whisper { rumor: :party, teller, listener, move_number: 2 })
}

test "each kind of link has its own sentence" {
  expect link(none, :ada) == "Ada knew from the start."
  expect link(:ada, :bea) == "On move 2, Bea nestled with Ada."
  expect link(:ada, :fern) == "On move 2, Fern overheard Ada."
  expect link(:fern, :kit) == "On move 2, Fern passed it on to Kit."
}

test "names are listed as people say them" {
  expect listed(["Ada"]) == "Ada"
  expect listed(["Ada", "Bea", "Cleo"]) == "Ada, Bea and Cleo"
}
