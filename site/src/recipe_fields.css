.basics { display: grid; grid-template-columns: minmax(0, 1fr) 10rem 8rem; gap: 1rem; align-items: start }
.ingredient { flex: 1; display: grid; grid-template-columns: minmax(0, 3fr) 5.5rem minmax(0, 2fr) auto auto; gap: .5rem; align-items: start; padding-block: .25rem }
.ingredient input:not([type=checkbox]), .ingredient select { width: 100% }
.ingredient label { padding-top: .375rem; white-space: nowrap }
.unused { visibility: hidden }
textarea { min-height: 8rem }

@media (max-width: 40rem) {
  .basics { grid-template-columns: 1fr 1fr }
  .basics > :global(:first-child) { grid-column: 1 / -1 }
  .ingredient { grid-template-columns: 5.5rem minmax(0, 1fr) auto }
  .name { grid-column: 1 / 3 }
  .ingredient > button { grid-area: 1 / 3 }
  .ingredient > div:has(select) { grid-column: 2 / -1 }
  .ingredient label { grid-column: 1 / -1; padding-top: 0 }
  .unused { display: none }
}
