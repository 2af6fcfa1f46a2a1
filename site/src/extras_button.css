.candidates { max-height: 55dvh; overflow-y: auto }
.candidates button { flex: none }
.wording { flex: 1; min-width: 0 }
.wording small { white-space: pre-wrap }
