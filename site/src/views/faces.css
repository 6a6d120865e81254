.portrait {
  flex: none;
  width: var(--portrait, 3.8rem);
  height: var(--portrait, 3.8rem);
  border-radius: 50%;
  overflow: hidden;
}

.backdrop { fill: color-mix(in srgb, var(--tone) 24%, #fff) }
.kit { fill: var(--tone) }
.eye { fill: #2d2420 }

.features {
  fill: none;
  stroke: #3d2319;
  stroke-width: 1.3;
  stroke-linecap: round;
  stroke-linejoin: round;
}

.features.open { fill: #6b2420 }
