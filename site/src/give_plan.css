/* Only the names scroll, so that the months and the buttons stay on a phone's screen. */
.names { max-height: 40dvh; overflow-y: auto }
ul { margin: 0 }
h3 { margin: 0 0 .25rem }
ul + h3 { margin-top: 1rem }
