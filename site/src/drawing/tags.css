.tag { pointer-events: none }
.tag rect { fill: rgb(6 24 38 / 0.85) }
.tag text { fill: var(--foam); font-size: 14px; font-weight: 600; text-anchor: middle }
.tag.good rect { fill: var(--gold) }
.tag.good text { fill: var(--deep) }
