.unread { display: grid; gap: 0.5rem }
:global(.shell) > .unread { padding: 1rem clamp(1rem, 2.5vw, 1.5rem) 0 }
.alert { display: flex; flex-wrap: wrap; align-items: center; gap: 0.5rem 1rem }
p { flex: 1 1 22rem; margin: 0 }

@media print {
  .unread { display: none }
}
