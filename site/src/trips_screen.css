.tile > .kit { display: flex; flex-wrap: wrap; margin-top: auto; --drawing-size: 2.75rem }
.pair { display: grid; grid-template-columns: minmax(0, 1fr) 5.5rem; gap: .75rem; align-items: start }
