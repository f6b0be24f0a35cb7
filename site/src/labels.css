.bug-heading { flex: 1; min-width: 0 }
.bug-title { color: var(--foreground); font-weight: 600; text-decoration: none; overflow-wrap: anywhere }
.bug-title:hover { text-decoration: underline }
.about { display: flex; flex-wrap: wrap; align-items: center; gap: 0 0.75rem; margin-top: 0.15rem; color: var(--muted-foreground); font-size: 0.85em; font-weight: 400 }
.about .status { color: inherit; font-size: inherit }
.fixer { overflow: hidden; color: var(--primary-text); text-overflow: ellipsis; white-space: nowrap }
