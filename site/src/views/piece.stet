// A utensil in the drawer, with its name and its rumors.
import ../rules/cutlery { Rumor, Utensil }
import ../rules/level { Fact }
import ./figure { Figure }
import ./geometry { Point }
import ./scene { Scene }
import ./token { Token }

const name_baseline = 61.0

// Each rumor has a place of its own beside the handle, so that color isn't the only clue.
table place(rumor: Rumor) -> Str {
  :party => "translate(-29 9)"
  :cake  => "translate(29 9)"
  :gift  => "translate(-29 36)"
  :fib   => "translate(29 36)"
}

pub view Piece(scene: Scene, utensil: Utensil, at: Point) {
  <g
    class="piece"
    class.bystander={scene.is_bystander(utensil)}
    data-utensil={utensil.name}
    transform="translate({at.x} {at.y})"
  >
    <g
      class="pose {scene.mood(utensil).name}"
      style.--order={Int(utensil)}
      style.rotate="{scene.lean(utensil) * 11}deg"
    >
      <Figure utensil={utensil} mood={scene.mood(utensil)}/>
    </g>
    for rumor in Rumor.all {
      standing = scene.standing(Fact { utensil, rumor }) else continue
      <g transform={place(rumor)}>
        <g class="badge-{standing.name}"><Token rumor={rumor} standing={standing}/></g>
      </g>
    }
    if scene.on_tines(utensil) is some(rumor) {
      <g class="speared" transform="translate(0 -47)"><Token rumor={rumor}/></g>
    }
    <text y={name_baseline}>{utensil.called}</text>
  </g>
}

// The name's own shape and a little more, for a mask that keeps it clear.
pub view NameGap(utensil: Utensil, at: Point) {
  <text class="gap" x={at.x} y={at.y + name_baseline}>{utensil.called}</text>
}
