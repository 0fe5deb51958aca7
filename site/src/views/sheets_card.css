p { margin: 0 }
.settings dd { white-space: normal }
