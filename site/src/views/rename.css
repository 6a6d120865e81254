.link { font-size: 0.76rem }
input { font-family: var(--font-heading); font-size: 1.08rem }
.muted { margin: 0; font-size: 0.86rem }
