.scene {
  display: block;
  width: 100%;
  height: auto;
  background: linear-gradient(#141a3c, #39407c);
}

.scene * { transition: fill 0.4s, stroke 0.4s, opacity 0.4s; }
.question { fill: white; font-size: 34px; font-weight: 700; text-anchor: middle; opacity: 0; }

/* When the state is unknown it's dusk, so that the unlit house doesn't look like a power cut. */
.undecided { background: linear-gradient(#3b3f8f, #b9629a 50%, #ffb866 90%); }
.undecided .far { fill: #54407e; }
.undecided .question { opacity: 0.9; }

.star { fill: #f3ecd2; }
.ground { fill: #0e1229; }
.far { fill: #232a58; }
.far-windows, .window, .lamp { fill: #181d42; }
.wall { fill: #4b5288; }
.roof { fill: #5d3a52; }
.engine { fill: #383e6b; }
.tank { fill: #7d4048; }
.beam { fill: var(--grid); opacity: 0; }

.post, .wire, .cable, .bars, .frame { fill: none; stroke: #0e1229; stroke-linecap: round; stroke-linejoin: round; }
.post { stroke-width: 3; }
.wire, .cable, .bars, .frame { stroke-width: 1.6; }

:is(.has-grid, .has-generator) .window { fill: #ffdb6e; filter: drop-shadow(0 0 7px #ffc837); }
:is(.has-grid, .has-generator) .wall { fill: #9a8a90; }
:is(.has-grid, .has-generator) .roof { fill: #8c4747; }

.has-grid :is(.far-windows, .lamp) { fill: var(--grid); }
.has-grid .beam { opacity: 0.2; }
.has-grid .wire { stroke: var(--grid); stroke-dasharray: 6 4; }

.has-generator .tank { fill: #f0623a; }
.has-generator .engine { fill: #8f94b8; }
.has-generator .cable { stroke: #ff8a5c; stroke-dasharray: 6 4; }

.smoke { display: none; fill: #c5c8dc; opacity: 0.5; transform-box: fill-box; transform-origin: center; }
.has-generator .smoke { display: block; }

/* The movement stops after a while, to spare a phone that can't be charged. */
@media (prefers-reduced-motion: no-preference) {
  .has-grid .wire, .has-generator .cable { animation: flow 0.6s linear 40; }
  .has-generator .generator { animation: rattle 0.12s 200 alternate; }
  .smoke { animation: drift 2.4s ease-out 10; }
}

@keyframes flow { to { stroke-dashoffset: -10; } }
@keyframes rattle { to { transform: translateY(0.8px); } }

@keyframes drift {
  from { transform: scale(0.4); opacity: 0.8; }
  to { transform: translate(16px, -52px) scale(2); opacity: 0; }
}
