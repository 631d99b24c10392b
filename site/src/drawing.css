.drawing {
  flex: none;
  width: var(--drawing-size, 1.7em);
  height: var(--drawing-size, 1.7em);
  stroke: var(--outline);
  stroke-width: 1.6;
  stroke-linecap: round;
  stroke-linejoin: round;
}
.shade { fill: #0005 }
.lines { fill: none }

.vessel-name .drawing { display: inline-block; margin-inline-end: .25em; vertical-align: -.4em; stroke-width: 2.4 }
.count { display: inline-block }
