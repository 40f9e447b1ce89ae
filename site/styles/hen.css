/* How the hen moves. */
.hen { pointer-events: none }
.hen .leg { transform-origin: 0 8px }
.hen .body { transform-origin: 0 9px }
.hen .wing { transform-origin: 4px 1px }

.hen-running .leg { animation: stride 0.16s alternate infinite }
.hen-running .far { animation-direction: alternate-reverse }
.hen-running .body { animation: bob 0.16s alternate infinite }
.hen-standing .body { animation: peck 4s infinite }
.hen-flying .wing { animation: flap 0.12s alternate infinite }

.hole { fill: #1c120c; stroke: #b89b68; stroke-width: 3 }

@keyframes stride { from { rotate: -28deg } to { rotate: 28deg } }
@keyframes bob { from { rotate: 2deg } to { rotate: 9deg; translate: 0 -1.5px } }
@keyframes flap { to { rotate: 70deg } }
@keyframes peck { 0%, 76%, 88%, 100% { rotate: 0deg } 82%, 94% { rotate: 42deg } }
