.team-tabs { position: relative }
.last-saved { margin-block: 0.75rem 0 }

@media (width >= 60rem) {
  .last-saved { position: absolute; inset-block-start: 0.5rem; inset-inline-end: 0; margin: 0 }
}
