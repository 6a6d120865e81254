// The guests' faces. Each tribe has its own headgear, and a reviewer's mouth shows their score.
import ../rules/guests { Guest, Tribe }
import ../rules/rating { Stars }

table Skin | color: Literal {
  fair     | "#f8d9c0"
  pink     | "#f3b9a0"
  olive    | "#dba878"
  brown    | "#b57a4e"
  dark     | "#8a5636"
}

table Hair | color: Literal {
  black    | "#2d2420"
  gray     | "#b9b4ad"
  chestnut | "#6b4026"
  ginger   | "#c56a2c"
}

pub view Portrait(guest: Guest, mood: Stars = 3) {
  <svg class="portrait" viewBox="-24 -24 48 48" data-tribe={guest.tribe.name} aria-hidden="true">
    <rect class="backdrop" x="-24" y="-24" width="48" height="48"/>
    <Bust guest={guest} mood={mood}/>
  </svg>
}

// A head and shoulders, with the middle of the face at the origin.
pub view Bust(guest: Guest, mood: Stars) {
  live skin = Skin.all[guest.id % Skin.all.size].color
  live hair = Hair.all[guest.id % Hair.all.size].color

  <g class="bust" data-tribe={guest.tribe.name}>
    <path class="kit" d="M-18 25q0-13 18-13t18 13z"/>
    if guest.id % 3 == 0 { <path fill={@hair} d="M-14 9v-10a14 14 0 0 1 28 0v10z"/> }
    <ellipse fill={@skin} cy="1" rx="11.5" ry="13"/>
    <path fill={@hair} d="M-12 0a12 13.5 0 0 1 24 0q-3-7-8-8q-9 1-16 8z"/>
    <circle class="eye" cx="-4.5" cy="1" r="1.3"/>
    <circle class="eye" cx="4.5" cy="1" r="1.3"/>
    <path class="features" class.open={mood == 1 or mood == 5} d={mouth(mood)}/>
    if mood <= 2 { <path class="features" d="M-7.5-3.2l5 1.8M7.5-3.2l-5 1.8"/> }
    <Headgear tribe={guest.tribe}/>
  </g>
}

table mouth(mood: Stars) -> Str {
  1    => "M-4 10q4-8 8 0z"
  2    => "M-4 9q4-4 8 0"
  3    => "M-3.5 8h7"
  4    => "M-4 7q4 4 8 0"
  else => "M-5 6q5 9 10 0z"
}

view Headgear(tribe: Tribe) {
  match tribe {
    :families => <path class="kit" d="M-16-4l5-5l2-7h18l2 7l5 5q-16-4-32 0z"/>
    :sunseekers => {
      <path fill="#e8c877" d="M-21-5q5-4 11-4q0-9 10-9t10 9q6 0 11 4q-21 0-42 0z"/>
      <path class="eye" d="M-10-2h20v3q-1 4-5 4t-4-5h-2q0 5-4 5t-5-4z"/>
    }
    :bargain_hunters => <path fill="#7a664e" d="M-13-4q-2-12 12-12q11 0 13 7l7 4q-15-1-32 1z"/>
    :early_risers => {
      <path class="kit" d="M-12-9h24v5h-24z"/>
      <circle cy="-7" r="8" fill="#fff6b0" opacity="0.55"/>
      <circle cy="-7" r="3.4" fill="#fffbe0" stroke="#444" stroke-width="1.2"/>
    }
    :ghost_hunters => {
      <path d="M-13 0v-2a13 13 0 0 1 26 0v2" fill="none" stroke="#2f2750" stroke-width="2.5"/>
      <path class="kit" d="M-11-4v12h-2a5 6 0 0 1 0-12zM11-4v12h2a5 6 0 0 0 0-12z"/>
    }
    :birdwatchers => {
      <path fill="#4c6e2a" d="M-17-5l7-3l3-8h14l3 8l7 3z"/>
      <path d="M-4 19h8M-4 17v5M4 17v5" stroke="#2d2420" stroke-width="5" stroke-linecap="round"/>
      <path d="M6-9q3-9 10-11q0 8-10 11z" fill="#fff"/>
    }
    :unpluggers => {
      <path fill="#fff" d="M-7 13l7 3l7-3l-7 12z"/>
      <path fill="#c23b3b" d="M-12-8h24v3.5h-24zM11-8l7 12l-1 6l-4-4z"/>
    }
    :wild_swimmers => {
      <path class="kit" d="M-12.5-2a12.5 13 0 0 1 25 0q-12-5-25 0z"/>
      <path
        d="M-9-8a4 3 0 1 0 0-.1zM1-8a4 3 0 1 0 0-.1z"
        fill="#d8f6ff"
        stroke="#0d5d59"
        stroke-width="1.2"
      />
    }
    :romantics => {
      <path
        d="M-8 5h.1M8 5h.1"
        stroke="#f0708f"
        stroke-width="4.5"
        stroke-linecap="round"
        opacity="0.6"
      />
      <path fill="#e03a62" d="M11-5l-6-6a3.5 3.5 0 0 1 6-4a3.5 3.5 0 0 1 6 4z"/>
    }
  }
}
