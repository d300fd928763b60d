.accepted { fill: var(--night); }
.real { fill: var(--mark); opacity: 0.85; }
.luck { fill: var(--pending); }
.plot .limit { text-anchor: end; }
label { margin: 0; font-size: 0.8rem; }
