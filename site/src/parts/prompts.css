.product { font-size: 1.9rem; font-weight: 600; line-height: 1.15; overflow-wrap: anywhere }
.buttons { margin-top: 1rem; --gap: 0.75rem }
.go { flex: 0 1 18rem }
progress { --primary: var(--thread); --muted: #ffffff26; width: 100%; height: 0.7rem }
