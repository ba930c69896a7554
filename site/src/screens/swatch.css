.swatch { flex: none; width: 1.9em; height: 1.9em; border-radius: 0.35em; }
.swatch polyline { fill: none; stroke: #ffffffcc; stroke-width: 0.07; stroke-linecap: round; stroke-linejoin: round; }
