.product { font-size: 1.9rem; font-weight: 600; line-height: 1.15; overflow-wrap: anywhere }
.buttons { margin-top: 1rem; --gap: 0.75rem }
.go { flex: 0 1 18rem }
progress { width: 100%; height: 0.7rem; border-radius: 1rem; background: #ffffff26 }
progress::-webkit-progress-bar { background: none }
progress::-webkit-progress-value { height: 100%; background: var(--thread) }
progress::-moz-progress-bar { background: var(--thread) }
.buttons:empty { display: none }

@media (max-width: 44rem) {
  .go { flex-basis: 100% }
}
