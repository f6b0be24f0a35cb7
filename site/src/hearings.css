.hearings { scroll-margin-top: 4.5rem }  /* for the bar at the top */
ul { display: grid; gap: 0.5rem; margin: 0; padding: 0; list-style: none; outline: none }
li { --gap: 0.5rem; display: grid; gap: 0.6rem; padding: 0.85rem 1rem; border-radius: var(--radius); background: var(--muted) }
.returned { background: light-dark(#fffaeb, #2a2415); box-shadow: inset 0 0 0 1px light-dark(#ecd391, #5c4b1d) }
.plea { font-size: 0.9em }
