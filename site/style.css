@import "stet/look";

/* Rules for one screen or part are in a sheet beside its code. These are the ones that they share. */
@palette { color: #2f6b45; gray: warm }

:root {
  --font-heading: "Iowan Old Style", "Palatino Linotype", Palatino, Georgia, "Liberation Serif", serif;
  --radius: 10px;
  --paper: light-dark(#faf6ee, #1a1613);
  --well: light-dark(#f1eadc, #100d0b);
  --roast: #33231a;
  --cream: #f6efe3;
}

body { background: var(--paper) }
h1, h2 { font-family: var(--font-heading) }

/* Each of these classes sets the color that the marks inside it take. */
.farm-0 { --mark: #c8452f }
.farm-1 { --mark: #2f7fb5 }
.farm-2 { --mark: #e0a020 }
.farm-3 { --mark: #4b9a5b }
.farm-4 { --mark: #8a5cb8 }
.farm-5 { --mark: #e07fa3 }
.farm-6 { --mark: #1fa39b }
.farm-7 { --mark: #96673f }
.farm-8 { --mark: #a3ad35 }
.farm-9 { --mark: #66758f }

.fate-sold { --mark: light-dark(#2f6b45, #58a875) }
.fate-in_process { --mark: light-dark(#9cbb7a, #b5cf96) }
.fate-water { --mark: #7fb6d9 }
.fate-husk { --mark: #d3b277 }
.fate-unexplained { --mark: #d1402b }
.fate-gained { --mark: var(--input) }

.stage-receiving { --stage: light-dark(#b23a2a, #ee8474) }
.stage-drying { --stage: light-dark(#a66d08, #e8b54c) }
.stage-hulling { --stage: light-dark(#6c7d2a, #b4c56a) }
.stage-grading { --stage: light-dark(#247a73, #62c2b9) }
.stage-sold { --stage: light-dark(#6b4226, #cfa27f) }

.badge.grade-supremo { background: var(--success-soft); color: var(--success) }

.badge.grade-excelso {
  background: light-dark(#e3eef8, #1d3042);
  color: light-dark(#1f5a86, #9cc8ec);
}

.badge.grade-consumo { background: var(--warning-soft); color: var(--warning) }

main.ledger { max-width: 78rem; width: 100%; margin-inline: auto }
.reason { display: block; max-width: 18rem; font-size: 0.85rem; overflow-wrap: anywhere }

/* A form hangs from the top, so that its fields stay put when a preview appears below them. */
.form-dialog {
  width: min(34rem, 100vw - 1.5rem);
  max-width: none;
  max-height: 88dvh;
  margin-block: 8dvh auto;
}

.form-dialog h2 { font-size: 1.4rem }

/* A long list scrolls by itself, so that the total and the buttons below it stay in sight. */
@media screen {
  .form-dialog[open]:has(.long-list), .form-dialog form:has(.long-list) {
    display: flex;
    flex-direction: column;
    min-height: 0;
  }

  /* A table reaches a little past its sides, and would scroll sideways without room for that. */
  .long-list {
    min-height: 6rem;
    margin-inline: -0.75rem;
    padding-inline: 0.75rem;
    overflow-y: auto;
  }

  .long-list label { overflow-wrap: anywhere }
}

.fields {
  display: grid;
  grid-template-columns: repeat(auto-fit, minmax(8.5rem, 1fr));
  gap: 0.75rem;
}
.fields.choices { grid-template-columns: repeat(auto-fit, minmax(13rem, 1fr)) }
.choices button { justify-content: start; padding: 0.9rem 1rem }

/* What a form would do if it were sent now. */
.preview {
  display: grid;
  gap: 0.75rem;
  margin: 0;
  padding: 0.85rem 1rem;
  border-radius: var(--radius);
  background: var(--paper);
}

p.preview { display: block }
.preview p { margin: 0 }

@media screen {
  .shell > header {
    background: var(--roast);
    color: var(--cream);
    color-scheme: dark;
    padding-inline: clamp(1rem, 2.5vw, 1.5rem);
  }

  .shell > header nav [aria-current] { background: rgb(255 255 255 / 12%) }
  .shell > header .brand {
    color: var(--cream);
    font-family: var(--font-heading);
    font-size: 1.2rem;
  }
}

@media print {
  :root, body { background: none }
  .shell > header { display: none }
  * { print-color-adjust: exact }
}
