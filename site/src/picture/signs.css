/* The picture is always in daylight, so a sign has the colors of the light theme. */
.sign { color-scheme: light; filter: drop-shadow(0 2px 1px #0004) }
rect { fill: var(--tone); stroke: #fffaf0; stroke-width: 2 }
text { font: italic 700 14px var(--font-heading); fill: #fff; text-anchor: middle }
.thread { stroke: #33424a; stroke-width: 1.6; stroke-dasharray: 0.1 4; stroke-linecap: round }
