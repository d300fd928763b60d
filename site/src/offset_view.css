.search { fill: var(--night); stroke: var(--border); }
.vote { fill: var(--mark); opacity: 0.6; }
.removed { fill: none; stroke: white; stroke-width: 1.25; }

form { display: grid; grid-template-columns: 1fr 1fr auto; align-items: end; gap: 0.5rem; }
label { min-width: 0; margin: 0; font-size: 0.8rem; }
.link { align-self: start; }
.alert { margin: 0; }
form button { align-self: end; }
