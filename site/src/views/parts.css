.bar { display: inline-flex; align-items: center; gap: 0.5rem; --fill: var(--input) }
.bar[data-tone="primary"] { --fill: var(--chart-1) }
.bar[data-tone="warning"] { --fill: var(--warning-mark); color: var(--warning); font-weight: 600 }

.track { display: flex; width: 3.9rem; height: 0.45rem; border-radius: 1rem; background: var(--secondary) }
.fill { border-radius: inherit; background: var(--fill); transition: width 0.2s; print-color-adjust: exact }
.figure { min-width: 3rem; text-align: end }
