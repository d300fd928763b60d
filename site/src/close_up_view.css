.close-up, .thumbnail { flex: none; background: var(--night); isolation: isolate; }
.close-up { width: 100%; max-height: max(26dvh, 11rem); border-block: 1px solid var(--border); }

/* It stays in view while the choices scroll, since it shows what each one joins. */
.close-up { position: sticky; top: 0; z-index: 1; }

.thumbnail { width: 2.9rem; height: 2.9rem; border-radius: 0.5rem; }
.gradients { position: absolute; width: 0; height: 0; }

.mark { color: var(--mark); }
.reference { color: var(--reference); }
stop { stop-color: currentColor; }

.glow { mix-blend-mode: plus-lighter; }
.glow.mark { fill: url(#glow-mark); }
.glow.reference { fill: url(#glow-reference); }
.neighbors { opacity: 0.4; }

/* A heap's light doesn't add up, since white means that the catalog agrees. */
.heap .glow { mix-blend-mode: normal; }
.close-up .heap { opacity: 0.3; }

.error { fill: rgb(5 7 15 / 0.35); stroke: currentColor; stroke-width: 1.5; }
.bond { stroke: white; stroke-width: 2.5; stroke-linecap: round; }
.trail { stroke: var(--mark); stroke-dasharray: 2 4; }
.leader { stroke: currentColor; }
.leader.mark, .name.mark { color: #a8d6ff; }

.crowd .error.mark { fill: none; stroke-width: 1; }
.crowd .error.reference { fill: rgb(5 7 15 / 0.7); stroke-width: 2; }
.crowd .bond { stroke-width: 1; }

.name {
  fill: currentColor;
  stroke: var(--night);
  stroke-width: 3;
  paint-order: stroke;
  stroke-linejoin: round;
  font-size: 11.5px;
  font-weight: 600;
  text-anchor: middle;
  dominant-baseline: central;
}

.scale { fill: #8c97b8; font-size: 10px; }
.key { text-anchor: end; }
