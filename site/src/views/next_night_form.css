p { margin: 0 }
.outcome { font-weight: 600 }
