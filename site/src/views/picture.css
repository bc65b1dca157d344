/* In dark mode, it's dusk and the lights are on. */
svg { display: block; width: 100%; height: auto }

.sky { fill: light-dark(#dcebea, #26344a) }
.sun { fill: light-dark(#f4d78a, #e8e6d5) }
.cloud { fill: light-dark(#fff, #3a4a63) }
.skyline { fill: light-dark(#b7cfc2, #33484e) }
.river { fill: light-dark(#8fbdd3, #456a8a) }
.sail { fill: light-dark(#fff, #aab4c0) }
.wheat { fill: light-dark(#e3d49a, #5c5c42) }
.lawn { fill: light-dark(#93b878, #3d5a3c) }
.paving { fill: light-dark(#d3ccbc, #4e4e4c) }
.road { fill: light-dark(#7d8285, #2b2e31) }

.wall { fill: light-dark(#fbf3df, #b9b09a) }
.period .wall { fill: light-dark(#c06f50, #94553f) }
.roof { fill: light-dark(#4b5660, #171d24) }
.thatch { fill: light-dark(#b8975a, #7d673f) }
.door { fill: #1f5c4a }
.window { fill: light-dark(#bcd9e4, #f6d582); stroke: light-dark(#6b7680, #4b4436); stroke-width: 1.2 }
.period .window { stroke: #fffaf0 }

.neighbour :is(.wall, .door) { fill: light-dark(#dfd8c8, #55595a) }
.neighbour .roof { fill: light-dark(#a9b3b5, #2e373f) }
.neighbour :is(.window, .door) { fill: light-dark(#c9d3d2, #414b52); stroke: none }

.scaffold { fill: none; stroke: #d99a1f; stroke-width: 2.2; stroke-linecap: round }
.trunk { fill: #7a5a3e }
.leaves { fill: light-dark(#54875a, #2f6143) }
.flower { fill: #f3c4cf }
.car { fill: #3f6f9e }
.bus { fill: #c8452f }
.glass { fill: #e4f0f4 }
.wheel { fill: #25292c }
.flood { fill: #6fa9cc; opacity: .85 }
