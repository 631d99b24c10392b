.kinds { display: grid; grid-template-columns: repeat(auto-fit, minmax(3.25rem, 1fr)); gap: .375rem; --drawing-size: 2.5rem }
.kinds label {
  position: relative;
  display: flex;
  flex-direction: column;
  align-items: center;
  gap: .125rem;
  padding: .5rem 0;
  border: 1px solid var(--border);
  border-radius: var(--radius);
  font-size: .8125rem;
}
.kinds input { position: absolute; inset: 0; width: 100%; height: 100%; margin: 0; opacity: 0; cursor: pointer }
.kinds label:has(:checked) { border-color: var(--primary); background: var(--accent); box-shadow: 0 0 0 1px var(--primary) }
.kinds label:has(:focus-visible) { outline: 2px solid var(--ring); outline-offset: 2px }

.colors { display: flex; flex-flow: row wrap; gap: .5rem }
.colors input { appearance: none; width: 1.875rem; height: 1.875rem; margin: 0; border: 1px solid var(--input); border-radius: 50%; cursor: pointer }
.colors input:checked { box-shadow: 0 0 0 2px var(--background), 0 0 0 4px var(--primary) }
