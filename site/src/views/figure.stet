// The cast, drawn upright round the middle of a spot.
import ../rules/cutlery { Kind, Utensil }

pub type Mood = blank | dreamy | sly | sealed | shocked | delighted

table outline(kind: Kind) -> Str {
  :spoon => "M0-54C15-54 24-38 24-23C24-9 14-2 5 2C3 12 8 30 8 40C8 50-8 50-8 40C-8 30-3 12-5 2C-14-2-24-9-24-23C-24-38-15-54 0-54Z"
  :fork  => "M-21-52Q-18-58-15-52L-14-35Q-12-32-10-35L-9-53Q-6-59-3-53L-2-35Q0-32 2-35L3-53Q6-59 9-53L10-35Q12-32 14-35L15-52Q18-58 21-52L23-18C23-5 14 2 5 5C3 14 8 30 8 40C8 50-8 50-8 40C-8 30-3 14-5 5C-14 2-23-5-23-18Z"
  :knife => "M-15-53Q-15-58-10-56C10-48 21-28 20-4Q19 6 7 8V42C7 51-10 51-10 42V10L-15 7Z"
}

table shine(kind: Kind) -> Str {
  :spoon => "M-17-31Q-14-44-5-48"
  :fork  => "M-18-46L-18.5-26"
  :knife => "M-3-47Q7-40 11-31"
}

table face_position(kind: Kind) -> Str {
  :spoon => "translate(0 -24)"
  :fork  => "translate(0 -18)"
  :knife => "translate(1.5 -17) scale(0.88)"
}

table mouth(mood: Mood) -> Str {
  :blank     => "M-3 9Q0 10.5 3 9"
  :dreamy    => "M-4 8Q0 13 4 8"
  :sly       => "M-6 8Q1 14 8 5"
  :sealed    => "M-8 10H8M-5 7.5V12.5M0 7.5V12.5M5 7.5V12.5"
  :shocked   => "M0 7C6 7 6 18 0 18C-6 18-6 7 0 7Z"
  :delighted => "M-7 6H7C7 17-7 17-7 6Z"
}

pub view Figure(utensil: Utensil, mood: Mood) {
  <g class="figure cast-{utensil.name}">
    <path class="shadow" d={outline(utensil.kind)} transform="translate(3 4)"/>
    <path class="body" d={outline(utensil.kind)}/>
    if utensil.kind == :knife { <path class="hilt" d="M-10 10H7V42C7 51-10 51-10 42Z"/> }
    <path class="shine" d={shine(utensil.kind)}/>
    <g class="face mood-{mood.name}" transform={face_position(utensil.kind)}>
      <path class="cheeks" d="M-16 6h2M14 6h2"/>
      <Eyes mood={mood}/>
      <path class="mouth" d={mouth(mood)}/>
      <Trimmings utensil={utensil}/>
    </g>
    if mood == :delighted {
      <g class="hat">
        <path d="M-11-47L3-66L11-45Q0-41-11-47Z"/>
        <circle cx="3" cy="-65" r="3"/>
      </g>
    }
  </g>
}

view Eyes(mood: Mood) {
  match mood {
    :dreamy => <path class="lids" d="M-13-2Q-9 3-5-2M5-2Q9 3 13-2"/>
    :delighted => <path class="lids" d="M-13 0Q-9-6-5 0M5 0Q9-6 13 0"/>
    else => {
      <g class="eyes">
        for x in [-8.5, 8.5] key x.to_fixed(0) {
          <ellipse class="white" cx={x} cy="-2" rx="5" ry="5.6"/>
          <circle class="pupil" cx={x} cy="-2" r={if mood == :shocked { 1.5 } else { 2.7 }}/>
        }
      </g>
    }
  }
}

view Trimmings(utensil: Utensil) {
  match utensil {
    :pip => <path class="ribbon" d="M13-23L3-28L4-16ZM13-23L25-22L19-12Z"/>
    :ada => <path
      class="wire"
      d="M-1-2a7.5 7.5 0 1 0-15 0a7.5 7.5 0 1 0 15 0H1a7.5 7.5 0 1 0 15 0a7.5 7.5 0 1 0-15 0"
    />
    :cleo => <path class="pearls" d="M-9 26h.1M-4.5 29h.1M0 30h.1M4.5 29h.1M9 26h.1"/>
    :dot => <path class="pearls" d="M2-21h.1M12-16h.1M-5-14h.1M0 36h.1M-1 47h.1"/>
    :edie => <path class="wire" d="M-3-29C-8-18 5-14 6-20C6-24 1-23 1-21"/>
    :gus => <path
      class="whiskers"
      d="M0 4C-6 0-9 8-15 4C-12 12-3 10 0 7C3 10 12 12 15 4C9 8 6 0 0 4Z"
    />
    :fitz => <path class="ribbon" d="M0 25L-10 20V30ZM0 25L10 20V30Z"/>
    :knox => <path class="wire" d="M-14-12L-4-9M14-12L4-9"/>
    else => <g></g>
  }
}

// A utensil's head, to go beside its name.
pub view Portrait(utensil: Utensil, mood: Mood) {
  <svg class="portrait" viewBox="-36 -62 72 72" aria-hidden="true">
    <Figure utensil={utensil} mood={mood}/>
  </svg>
}
