#postcard { display: block; width: 100%; height: 100% }

.seaside { --zenith: #8ecfe0; --horizon: #fdf0d0; --water: #3f9fb0; --sun: #ffe08a }
.seaside.autumn { --zenith: #b9a5c9; --horizon: #ffcf96; --water: #4f8399; --sun: #ffb066 }

.zenith { stop-color: var(--zenith); transition: stop-color 2s }
.horizon { stop-color: var(--horizon); transition: stop-color 2s }
.sun { fill: var(--sun); transition: translate 2s }
.autumn .sun { translate: 25px 85px }
.clouds { fill: #fff; opacity: 0.8; animation: drift 30s ease-in-out infinite alternate }
.sea { fill: var(--water) }
.waves { fill: none; stroke: #fff9; stroke-width: 1.6; stroke-linecap: round }
.pier { fill: #56707c }
.terrace { fill: #ecd9b4 }
.paving { stroke: #ddc69c }
.railing { stroke: #fffaf0; stroke-width: 2 }
.posts { stroke-width: 18; stroke-dasharray: 3 27 }
.leaf { fill: #c9692a; animation: fall 9s linear infinite }

@keyframes drift {
  to { translate: 45px 0 }
}

@keyframes fall {
  0% { opacity: 0 }
  15%, 85% { opacity: 1 }
  100% { opacity: 0; translate: -70px 200px; rotate: 400deg }
}
