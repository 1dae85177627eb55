.sketch { display: block; width: 100%; height: auto; fill: none; stroke: var(--pencil); stroke-width: 1.3; stroke-linecap: round; stroke-linejoin: round }

.ash { fill: #eadfc6; stroke: none }
.surface { stroke-width: 2 }

/* The fill goes on last, so a stone's lumps share one outline. */
.stones { fill: #d6d0c4; stroke-width: 2.4; paint-order: stroke }
.pores { stroke: #9a9084; stroke-width: 1.8 }
.roots { fill: #bf9868; stroke: #6f4a2a }

.mark { stroke-dasharray: 3 7; opacity: 0.6 }
text { fill: var(--ink); stroke: #eadfc6; stroke-width: 4; paint-order: stroke; font: italic 17px var(--hand) }

/* The trail's marks are true to 8 cells, and this adds little to that. */
.route { stroke: var(--red); stroke-width: 3.5 }

.egg { fill: #fffaf0 }
.sun { stroke: #d9972b; stroke-width: 2 }
.sun circle { fill: #ffd479 }
.bird { fill: #b98d63; stroke: #4a3426 }
.feet { fill: none; stroke: #c9781c; stroke-width: 3 }
.eye { fill: #2b1a14; stroke: none }
