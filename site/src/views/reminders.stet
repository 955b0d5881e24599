import ../rules/cutlery { Kind, Utensil }
import ../rules/drawer { Drawer }
import ./figure { Portrait }

table reminder(kind: Kind) -> Str {
  :spoon => "Spoons that touch share all that they know."
  :fork  => "Forks pass on only their newest rumor, and never to a nestled spoon."
  :knife => "Knives listen, and pass on nothing."
}

// The rule for each kind of cutlery that's in this drawer.
pub view Reminders(drawer: Drawer) {
  <ul class="reminders">
    for kind in Kind.all {
      example = Utensil.all.last_where(it => it.kind == kind and drawer.spots.has(it)) else continue
      <li>
        <Portrait utensil={example} mood={if kind == :knife { :sealed } else { :sly }}/>
        {reminder(kind)}
      </li>
    }
  </ul>
}
