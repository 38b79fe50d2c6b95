.notice { overflow-wrap: anywhere }
hgroup { flex: 1 1 16rem }
h2 { font-size: 1.375rem; letter-spacing: -0.02em }
.stage { align-self: start }
.message { font-size: 1rem; white-space: pre-line }
.grounds { padding: 1rem; border: 1px solid var(--border); border-radius: var(--radius); background: var(--background) }
.called-off h2 { color: var(--muted-foreground); text-decoration: line-through }
