.pipe { fill: none; stroke-width: 7; stroke-linejoin: round }
.wire { fill: none; stroke-width: 2.5; stroke-linecap: round; stroke-linejoin: round }

.rattling { animation: rattle 4s linear infinite }
.drip { animation: drip 1.8s ease-in infinite }
.wail { animation: wail 4s ease-out infinite }
.blinking { animation: blink 1.2s infinite alternate }
.stuck { rotate: -5deg }
.running { animation: ride 6s ease-in-out infinite alternate }

@keyframes rattle {
  0%, 4%, 8%, 12% { translate: 0 0 }
  2%, 6%, 10% { translate: 1.5px 0 }
}

@keyframes drip {
  to { translate: 0 70px; opacity: 0 }
}

@keyframes wail {
  0% { opacity: 0; translate: 8px 6px }
  15%, 70% { opacity: 1 }
  100% { opacity: 0; translate: -12px -10px }
}

@keyframes blink {
  to { opacity: 0.3 }
}

@keyframes ride {
  0%, 15% { translate: 0 37px }
  85%, 100% { translate: 0 -84px }
}
