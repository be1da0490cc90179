hr, p { margin: 0 }
