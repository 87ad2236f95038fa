.picks { display: grid; gap: .4rem; max-height: 24rem; overflow-y: auto }
.pick { width: auto; padding: .55rem .75rem; border: 1px solid var(--border); border-radius: var(--radius); cursor: pointer; overflow-wrap: anywhere }
.pick:hover { border-color: var(--primary) }
.pick:has(:checked) { border-color: var(--primary); background: var(--tint); font-weight: 600 }
.compact { display: flex; flex-wrap: wrap }
.compact .pick { padding: .3rem .5rem; font-size: .8125rem; font-weight: 500 }
