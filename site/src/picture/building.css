.letter { font: 700 33px var(--font-heading); fill: #d2402f; text-anchor: middle; transition: 1.5s }
.letter.fallen { fill: #6f8791; opacity: 0.55; rotate: 24deg; translate: -3px 4px }
.awning { font: 700 11px var(--font-sans); letter-spacing: 2px; fill: #fff6ea; text-anchor: middle }
.lodger { animation: arrive 0.8s }

@keyframes arrive {
  from { opacity: 0 }
}
