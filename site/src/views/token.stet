// A rumor, as a colored disc with a picture on it.
import icons { Icon }
import ../rules/cutlery { Rumor }

// How a rumor stands with one utensil.
pub type Standing = known | wanted | out_of_reach | banned | leaked

table picture(rumor: Rumor) -> icons.Drawing {
  :party => icons.party_popper
  :cake  => icons.cake
  :gift  => icons.gift
  :fib   => icons.moon
}

pub view Token(rumor: Rumor, standing: Standing = :known) {
  <g class="token {standing.name} rumor-{rumor.name}">
    <circle r="12"/>
    <g transform="scale(0.64) translate(-12 -12)"><Icon name={picture(rumor)}/></g>
    if standing == :banned { <path class="bar" d="M-8.5 8.5L8.5-8.5"/> }
    if standing == :out_of_reach {
      <g class="cross" transform="translate(7.5 -7.5)">
        <circle r="6.5"/>
        <path d="M-2.6-2.6L2.6 2.6M-2.6 2.6L2.6-2.6"/>
      </g>
    }
  </g>
}

// A token that goes in a line of text.
pub view InlineToken(rumor: Rumor, standing: Standing = :known) {
  <svg class="inline-token" viewBox="-15 -15 30 30" aria-hidden="true">
    <Token rumor={rumor} standing={standing}/>
  </svg>
}
