.stars { flex: none; width: 5.5em; height: 1.1em }
.unlit { fill: light-dark(#e2dccd, #454a49) }
.lit { fill: #eda71c }
