svg { display: block; width: 100%; height: .5rem; border-radius: .25rem; background: var(--accent) }
rect { fill: var(--chart-1) }
