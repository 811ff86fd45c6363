/* The gap between categories is too wide under a lone button. */
.take-the-rest { justify-self: start; min-height: 2.75rem; margin-bottom: -1.25rem; font-weight: 600 }
form > p, ul { margin-block: 0; outline: none }
