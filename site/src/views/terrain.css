.ground { fill: var(--ground) }
.far-hills { fill: light-dark(#d9d7ae, #303425) }
.hills { fill: light-dark(#cbcd9f, #363d2a) }
.peak { fill: light-dark(#a9a98c, #4d5340) }
.snow { fill: light-dark(#fff, #b5b9ad) }
.field { fill: light-dark(#d8d6a4, #333623) }
.river { fill: none; stroke: light-dark(#a5cddd, #2b4a5a); stroke-width: 13 }
.trunk { stroke: light-dark(#8a6f4d, #5c4b36); stroke-width: 2 }
.crown { fill: light-dark(#94a66d, #4c5d38) }
.road { fill: none; stroke: light-dark(#fbf7e9, #575040); stroke-width: 7 }
.road.slow { stroke: var(--bad); stroke-width: 5; stroke-dasharray: 9 6; opacity: 0.7 }
.yard { fill: light-dark(#fbf7e9, #575040) }
.wall { fill: #fff6e8; stroke: #b8431f; stroke-width: 1 }
.roof { fill: #b8431f }
text { fill: #5c2410; font-size: 13px; font-weight: 700; text-anchor: middle }
