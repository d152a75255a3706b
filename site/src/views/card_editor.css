.editor, .condition { display: grid; gap: 0.4rem }
.editor { margin-top: 0.5rem; padding-top: 0.6rem; border-top: 1px dashed #b9a88c }
.editor > .link { justify-self: start; color: #7a3d0c }
select { width: 100%; min-width: 0; background-color: #fffaf0; color: inherit }
.counted { display: flex; gap: 0.5rem; align-items: center; white-space: nowrap }

.counts { display: grid; grid-template-columns: repeat(7, 1fr); gap: 0.1rem 0.25rem; text-align: center }
.counts button { min-width: 0; padding: 0; border: 1px solid #a8977c; background: #fffaf0; color: inherit; font-weight: 700 }
.counts button[aria-pressed="true"] { border-color: #2b221c; background: #2b221c; color: var(--plant) }

.key, .tally { margin: 0; color: #655647; font-size: 0.75rem; line-height: 1.35 }
.tally { border-radius: 4px }
.tally.always { background: #bfe3a8; color: #1d4412; font-weight: 700 }
.tally.sometimes { background: #f5d58d; color: #5c3a00 }
