.facet { fill: currentColor; stroke: currentColor; stroke-width: 0.7 }
.floor { fill: #4a2411 }
.seam { fill: none; stroke: #f3d58a; stroke-width: 1.5; stroke-dasharray: 5 2; opacity: 0.75 }
.lip { fill: none; stroke: #f0b68c; stroke-width: 3 }
.lip.thin { stroke-width: 1.2; stroke-linecap: round }
.opening { fill: var(--bench); stroke: #e0b273; stroke-width: 2.5 }
button { min-width: 5rem }
input { flex: 1; min-width: 0; max-width: 14rem }
