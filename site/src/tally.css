.tally { display: flex; flex-wrap: wrap; align-items: center; gap: 0.25rem; width: max-content; max-width: min(100%, 18rem) }
.seat { box-sizing: border-box; width: 1.75rem; height: 1.75rem; border-radius: 50% }
.vacant { border: 1.5px dashed var(--input) }
.count { margin-inline: 0.35rem; white-space: nowrap }
