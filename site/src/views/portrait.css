.facet { fill: currentColor; stroke: currentColor; stroke-width: 0.7 }
.floor { fill: #4a2411 }
.seam { fill: none; stroke: #f3d58a; stroke-width: 1.5; stroke-dasharray: 5 2; opacity: 0.75 }
.lip { fill: none; stroke: #f0b68c; stroke-width: 3 }
.lip.thin { stroke-width: 1.2 }
.solder { fill: #2c140a; stroke: #d9b16e; stroke-width: 3.5 }
