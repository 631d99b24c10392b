.potfuls { display: flex; align-items: center; gap: .75rem; padding: .5rem .875rem; border-radius: var(--radius); background: var(--felt) }
.potfuls.unknown { background: var(--warning-soft) }
.potfuls > div { flex: 1 1 50%; overflow-wrap: anywhere }
.potfuls small { display: block; color: var(--muted-foreground) }
.pots { display: flex; flex-wrap: wrap; --drawing-size: 2.25rem }

.note, .remark { display: block }
.remark.warning { font-weight: 600 }

@media print, (max-width: 40rem) { .written { display: none } }
