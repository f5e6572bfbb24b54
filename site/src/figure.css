.figure {
  stroke: var(--ink);
  stroke-width: 1.8;
  stroke-linejoin: round;
  stroke-linecap: round;
}

.skin { fill: var(--skin) }
.hair { fill: var(--hair); stroke-width: 1.4 }
.line { fill: none }
.eye { fill: white; stroke-width: 1.1 }
.cheek { fill: #e8566a; stroke: none; opacity: 0.22 }
.mortified .cheek { opacity: 0.75 }

.pupils {
  stroke-width: 4.4;
  animation: glance 6s var(--glance-delay, 0s) infinite;
}

@keyframes glance {
  0%, 38%, 100% { translate: -1.8px 0 }
  44%, 70% { translate: 1.8px 0 }
  76%, 94% { translate: 0 1.2px }
}

.worn { transform-box: fill-box; transform-origin: center; animation: put-on 0.3s ease-out }

@keyframes put-on {
  40% { scale: 1.22 }
}
