.recall { max-width: 52rem; overflow-wrap: anywhere }
.findings { --gap: .75rem }
