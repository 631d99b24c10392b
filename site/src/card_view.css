.potfuls { display: flex; align-items: center; gap: .75rem; padding: .5rem .875rem; border-radius: var(--radius); background: var(--felt) }
.potfuls.unknown { background: var(--warning-soft) }
.potfuls small { display: block; color: var(--muted-foreground) }
.pots { display: flex; flex-wrap: wrap; --drawing-size: 2.25rem }

.written, .remark { display: block }
.slight { color: var(--primary-text) }

@media print { .written { display: none } }
