p, ul { margin: 0 }
ul { padding: 0; list-style: none }
li { margin: 0 }
li button { justify-content: start; width: 100% }
