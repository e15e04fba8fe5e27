svg { display: block; height: 104px; margin: 0 auto; overflow: visible }
path { stroke-linecap: round }
.shadow { fill: #0002 }
.stand { stroke: light-dark(#4a403a, #776a60); stroke-width: 4 }
.handle { fill: none; stroke: #8a4a26; stroke-width: 4 }
.body { fill: #c8733c }
.shade { fill: #a95a2c }
.shine { fill: none; stroke: #f2b885; stroke-width: 3 }
.band { fill: none; stroke: #7d3f1d; stroke-width: 2.5; stroke-dasharray: 0 7 }
.rim { fill: #46291a; stroke: #e39a5f; stroke-width: 4 }
.surface { fill: var(--food) }
.bit { fill: var(--bits) }
.flame { fill: #ffc53d; stroke: #f2711c; stroke-width: 2; animation: flicker 0.35s infinite alternate }
g:nth-of-type(even) > .flame { animation-delay: -0.35s }
.steam { fill: none; stroke: #b9aea2; stroke-width: 3; opacity: 0.6; animation: rise 2.6s -1s linear infinite }

@keyframes flicker { to { scale: 1.15 0.75 } }

@keyframes rise {
  from { translate: 0 4px; opacity: 0 }
  40% { opacity: 0.7 }
  to { translate: 0 -6px; opacity: 0 }
}
