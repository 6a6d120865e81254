.sausage { fill: none; stroke: #a2482e; stroke-width: 5; stroke-linecap: round }
.water { fill: #63c6e3; transition: fill 1.5s }
.water.green { fill: #6f9a3c }
.swooping { animation: swoop 5s ease-in-out infinite alternate }
.frog { animation: hop 5s ease-out infinite }

@keyframes swoop {
  50% { translate: 45px 8px }
  100% { translate: 90px -6px }
}

@keyframes hop {
  0%, 90%, 100% { translate: 0 0 }
  95% { translate: 0 -12px }
}
