// The hotel itself, with a window for each room.
import ../rules/booking { rooms }
import ../rules/rating { Tenths }
import ../rules/reviews { Review }
import ../rules/stays { Stay }
import ../rules/week { Week }
import ../views/faces { Bust }

pub view Building(week: Week, rating: Tenths) {
  <ellipse cx="445" cy="251" rx="235" ry="7" fill="#0002"/>
  <RoofSign rating={rating}/>
  <rect x="250" y="76" width="360" height="174" fill="#f6c9b8"/>
  <path d="M242 78l16-22h344l16 22z" fill="#4d6a72"/>
  <path d="M244 76h372v6h-372zM250 134h360v3h-360zM250 190h360v4h-360z" fill="#fff6ea"/>
  <path d="M583 200l22-3v26l-13 4l-12-11zM254 140h12l2 16l-14 8z" fill="#dd9f89"/>
  <path d="M322 82l5 12l-5 8l6 13M540 137l-5 14l6 9" fill="none" stroke="#c98f7c"/>
  for room in 0..rooms {
    <g transform="translate({298 + room % 5 * 66} {108 + room / 5 * 55})">
      <Room stay={week.stays.get(room)}/>
    </g>
  }
  <GroundFloor/>
}

// Each letter comes back on at its own rating, so a bad hotel is only "SP END E".
const letters: List<(Text, Int)> = [
  ("S", 0), ("P", 0), ("L", 25), ("E", 0), ("N", 0), ("D", 0), ("I", 40), ("D", 33), ("E", 0),
]

view RoofSign(rating: Tenths) {
  <path d="M305 50h250M320 50v8M430 50v8M540 50v8" stroke="#4d6a72" stroke-width="2"/>
  for position, (letter, needs) in letters key position {
    <g transform="translate({318 + 28 * position} 48)">
      <text class="letter" class.fallen={rating < needs}>{letter}</text>
    </g>
  }
}

view Room(stay: read Stay?) {
  <rect x="-23" y="-21" width="46" height="42" rx="2" fill="#fff6ea"/>
  if stay is some(taken) {
    <rect x="-20" y="-18" width="40" height="37" fill="#ffe9a8"/>
    <g class="lodger" key={taken.guest.id} transform="scale(0.8) translate(0 -1)">
      <Bust guest={taken.guest} mood={Review(taken).stars}/>
    </g>
  } else {
    <rect x="-20" y="-18" width="40" height="37" fill="#54707c"/>
    <path d="M-20-18h15q-1 22-15 30zM20-18h-15q1 22 15 30z" fill="#8fa6a8"/>
  }
  <rect x="-26" y="19" width="52" height="3.5" rx="1" fill="#c98f7c"/>
}

view GroundFloor() {
  for x in [282, 338, 486, 542] {
    <path d="M{x} 240v-20a18 18 0 0 1 36 0v20z" fill="#6d909b" stroke="#fff6ea" stroke-width="3"/>
    <path d="M{x + 18} 202v38M{x} 221h36" stroke="#fff6ea" stroke-width="1.5"/>
  }
  <rect x="408" y="210" width="44" height="40" fill="#7b4636"/>
  <path d="M413 218h14v18h-14zM433 218h14v18h-14z" fill="#ffe9a8"/>
  <g transform="rotate(2.5 430 205)">
    <path d="M390 215l8-18h64l8 18z" fill="#12706b"/>
    <text class="awning" x="430" y="210.5">"HOTEL"</text>
  </g>
}
