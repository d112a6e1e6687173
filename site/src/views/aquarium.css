svg {
  display: block;
  width: 100%;
  cursor: crosshair;
  touch-action: none;
  user-select: none;
}

@variant roomy { svg { border-radius: 14px 14px 0 0 } }
@variant sideways { svg { grid-area: tank } }

svg.preview:not(:focus-visible) { outline: 3px dashed var(--gold); outline-offset: -3px }
svg:focus-visible { outline-offset: -2px }
.holding, .holding .handle { cursor: grabbing }

.handle { cursor: grab; outline: none }
.ring { fill: transparent; stroke: #fff; stroke-width: 1.5; stroke-opacity: 0 }
.handle:hover .ring { stroke-opacity: 0.5 }
.handle.selected .ring { stroke-opacity: 0.9 }
.handle:focus-visible .ring { stroke: var(--gold); stroke-width: 3; stroke-opacity: 1 }
.bud { fill: #d9ffd0; stroke: #1f7a55; stroke-width: 2 }

.night { fill: #040b26; transition: opacity 1.6s }
