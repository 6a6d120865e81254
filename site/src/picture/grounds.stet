// The quirks that are out on the terrace: the loungers, breakfast and the pool.
import ../rules/quirks { Condition }

table Towel | color: Literal {
  red       | "#dc4a3d"
  blue      | "#3f7fc9"
  yellow    | "#f2b92e"
  green     | "#3d9c6b"
  pink      | "#e67fb0"
  purple    | "#7458c2"
}

pub view Loungers(condition: Condition) {
  for position, towel in Towel.all key position {
    <g transform="translate({42 + 74 * position} 318)">
      <ellipse cx="30" cy="10" rx="34" ry="4" fill="#0002"/>
      <path d="M8-12l-3 21M22 0v9M56 0v9" stroke="#a98f66" stroke-width="2.5"/>
      <path
        d="M-4-26h16l14 18h34l4 10h-46z"
        fill="#fffaf0"
        stroke="#cdb88f"
        stroke-linejoin="round"
      />
      if condition == :faulty {
        <path class="towel" d="M0-24h11l14 17h27l3 8v7h-24v-7h-12z" fill={towel.color}/>
        <path d="M5-18h10M35-7l2 8v7M45-7l3 8v7" fill="none" stroke="#fffc" stroke-width="2.5"/>
      }
    </g>
  }
  if condition == :mended { <Porter/> }
}

view Porter() {
  <g transform="translate(503 326)">
    <path d="M-4 0v-16M4 0v-16" stroke="#2d2420" stroke-width="5"/>
    <path d="M-9-14v-16q9-8 18 0v16z" fill="#9c2f2a"/>
    <circle cy="-40" r="7" fill="#dba878"/>
    <path d="M-7-43v-7h14v7h-19z" fill="#9c2f2a"/>
    <path d="M0-29v.1m0 5v.1m0 5v.1" stroke="#f7c445" stroke-width="2.5" stroke-linecap="round"/>
  </g>
}

pub view Breakfast(condition: Condition) {
  <g transform="translate(110 240)">
    <ellipse cy="27" rx="42" ry="4" fill="#0002"/>
    <path d="M-16 26l16-18l16 18" fill="none" stroke="#4d6a72" stroke-width="3"/>
    <path d="M-36 0h72l4 13h-80z" fill="#fffaf0"/>
    <path d="M-39 10h78" stroke="#dc4a3d" stroke-width="2.5" stroke-dasharray="6 5"/>
    <path d="M-28 0l-2-3h28l-2 3z" fill="#c9dde0"/>
    if condition != :faulty {
      <path class="sausage" d="M-24-6q8-4 16 0"/>
      <path d="M10 0q-4-14 8-14t8 14zM26-7l7-5l-4 10z" fill="#12706b"/>
    }
  </g>
  if condition == :faulty {
    <Gull x={126} y={228}/>
    <Gull x={272} y={44}/>
    <Gull x={590} y={44}/>
    <g class="swooping">
      <path
        d="M40 186q14-18 26 0q10-20 28-8q-16-2-22 12l-12 3q-8-12-20-7z"
        fill="#fff"
        stroke="#8fa6a8"
      />
      <path class="sausage" d="M56 197q8 4 16-1"/>
    </g>
  }
  if condition == :mended { <Hawk/> }
}

// A standing gull, whose feet are 12 below the given point.
view Gull(x: Int, y: Int) {
  <g class="gull" transform="translate({x} {y})">
    <path d="M-1 5v7M4 5v7" stroke="#e59a3c" stroke-width="1.5"/>
    <path
      d="M-11-10a5.5 5.5 0 0 1 11 0q1 4 19 6q-7 11-19 10t-11-16z"
      fill="#fff"
      stroke="#8fa6a8"
      stroke-width="0.8"
    />
    <path d="M-2-5q10-2 21 1q-14 10-21-1z" fill="#93a3ab"/>
    <path d="M-11-12l-8 3l8 1z" fill="#f2b92e"/>
    <circle cx="-7" cy="-11" r="1.1" fill="#2d2420"/>
  </g>
}

view Hawk() {
  <g transform="translate(276 56)">
    <path d="M-6-22a6 6 0 0 1 12-1q9 12 8 25l-8-3h-8q-7-9-4-21z" fill="#6b4026"/>
    <path d="M-6-17q7 5 5 15q-8-3-5-15z" fill="#ecd9b4"/>
    <path d="M-6-24q-6 1-4 6l4-2zM-3-24h2v2h-2z" fill="#f2b92e"/>
  </g>
}

pub view Pool(condition: Condition) {
  <path
    d="M572 272h238l28 56h-294z"
    fill="#fffaf0"
    stroke="#fffaf0"
    stroke-width="12"
    stroke-linejoin="round"
  />
  <path class="water" class.green={condition == :faulty} d="M574 274h234l26 52h-286z"/>
  <path
    d="M596 286v-20q0-6-7-6M610 286v-20q0-6-7-6M596 272h14M596 280h14"
    fill="none"
    stroke="#8fa6a8"
    stroke-width="2.5"
  />
  if condition == :faulty {
    <path
      d="M620 312a15 5 0 1 1 6 4l-6-4zM690 292a17 5 0 1 1 6 4l-6-4zM742 314a14 5 0 1 1 6 4l-6-4z"
      fill="#a4cc5c"
    />
    <path
      d="M800 312q0-20-6-34M806 314q2-22 0-40M812 316q2-16 9-28"
      fill="none"
      stroke="#3f6426"
      stroke-width="2"
    />
    <path d="M794 279l-2-7M806 275v-8" stroke="#6b4026" stroke-width="4.5" stroke-linecap="round"/>
    <g class="frog">
      <path d="M697 292q0-11 10-11t10 11z" fill="#2f7d3a"/>
      <path d="M702 281h.1M712 281h.1" stroke="#f5f9d8" stroke-width="6" stroke-linecap="round"/>
      <path d="M702 281h.1M712 281h.1" stroke="#2d2420" stroke-width="2.5" stroke-linecap="round"/>
    </g>
  } else {
    <path
      d="M630 294q7-5 14 0t14 0M700 312q7-5 14 0t14 0M750 290q7-5 14 0t14 0"
      fill="none"
      stroke="#fffb"
      stroke-width="2"
      stroke-linecap="round"
    />
  }
}
