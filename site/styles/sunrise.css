/* The panel at sunrise. */

.score { display: grid; gap: 0.4rem }
.score .stars { font-size: 1.8rem }

#peaches { color: var(--warm) }
#blossoms-left { color: var(--blossom) }
#peaches, #blossoms-left { font: 1.3rem var(--font-heading) }
:is(#peaches, #blossoms-left) strong { font-size: var(--score-size); font-weight: 500; line-height: 1 }

.verdict { display: grid; gap: 0.3rem; color: var(--dim) }
