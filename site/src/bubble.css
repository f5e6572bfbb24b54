.bubble { pointer-events: none; animation: think 0.2s both }
.bubble > :is(circle, rect) { fill: #fff6f2; stroke: #b23a48; stroke-width: 2 }
.bubble.welcome > :is(circle, rect) { fill: white; stroke: #2f7fd1 }

@keyframes think {
  from { opacity: 0; translate: -4px 6px }
}
