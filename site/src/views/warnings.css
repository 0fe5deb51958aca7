.warnings { display: grid; gap: 0.5rem }
.warnings p { margin: 0 }
.warnings:empty { display: none }
