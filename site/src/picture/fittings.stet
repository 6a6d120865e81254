// The quirks that are fixed to the building: the pipes, the Wi-Fi mast and the lift.
import ../rules/quirks { Condition }

pub view Pipes(condition: Condition) {
  if condition == :faulty {
    <g class="rattling">
      <path class="pipe" d="M250 100h-14v34h-12v30h14v38h-10v48" stroke="#8c6a55"/>
      <path d="M230 118h12M218 150h12M232 184h12M222 228h12" stroke="#5f4636" stroke-width="4"/>
    </g>
    <path class="drip" d="M219 166q4 6 0 8q-4-2 0-8z" fill="#3f9fb0"/>
    <g class="wail">
      <path d="M216 140q-14 4-16-8q-14 2-12-12a12 12 0 0 1 24-2q2 12 4 22z" fill="#fffd"/>
      <path
        d="M196 117v1M204 116v1M201 123v3"
        stroke="#54707c"
        stroke-width="3"
        stroke-linecap="round"
      />
    </g>
  } else {
    <path class="pipe" d="M250 100h-12v150" stroke="#d98a4a"/>
    <path d="M232 140h12M232 200h12" stroke="#f3c08e" stroke-width="4"/>
  }
}

pub view Mast(condition: Condition) {
  <g transform="translate(633 52)">
    if condition == :faulty {
      <path class="wire" d="M0 0v-16l12-9M12-25l-4 18l17-9z" stroke="#4d6a72"/>
      <path class="wire blinking" d="M-22-36l10 10m0-10l-10 10" stroke="#d2402f"/>
    } else {
      <path class="wire" d="M0 0v-20" stroke="#4d6a72"/>
      <path
        class="wire"
        class.blinking={condition == :mended}
        d="M-6-26q6-5 12 0M-11-32q11-9 22 0M-16-38q16-13 32 0"
        stroke="#12706b"
      />
    }
  </g>
}

pub view Lift(condition: Condition) {
  <rect x="610" y="64" width="46" height="186" fill="#cfe6e6" stroke="#4d6a72" stroke-width="3"/>
  <path d="M604 65l29-16l29 16z" fill="#4d6a72"/>
  <path d="M610 136h46M610 192h46M633 64v186" stroke="#4d6a7288" stroke-width="1.5"/>
  <g transform="translate(633 190)">
    <g class={if condition == :faulty { "stuck" } else { "running" }}>
      <rect
        x="-18"
        y="-20"
        width="36"
        height="40"
        rx="3"
        fill="#ffe9a8"
        stroke="#a9772a"
        stroke-width="3"
      />
      if condition == :faulty {
        <path d="M-15 18q0-14 7-14t7 14zM1 18q0-14 7-14t7 14z" fill="#7b4636"/>
        <path d="M-8-2h.1M8-2h.1" stroke="#7b4636" stroke-width="10" stroke-linecap="round"/>
        <circle class="blinking" cy="-25" r="4" fill="#d2402f"/>
      }
    </g>
  </g>
}
