.columns { align-items: start }
.waiting { --gap: .375rem }
.waiting h3 { font-size: 1.0625rem; font-family: var(--font-sans); font-weight: 400 }
.note { display: block; white-space: normal }
.status { align-items: baseline; white-space: normal }
.decided { --gap: .75rem; --background: var(--paper) }
