.row.screen-only { flex-wrap: nowrap }
progress { width: 100% }
.task { display: flex; align-items: center; gap: .875rem; padding-block: .25rem; white-space: normal; cursor: pointer }
.task input { flex: none; width: 1.25rem; height: 1.25rem }
.task small { display: block; color: var(--muted-foreground); font-weight: 400 }
b { font-weight: 600; white-space: normal; overflow-wrap: anywhere }
.note { display: block; font-weight: 400 }

@media print {
  .screen-only { display: none }
}
