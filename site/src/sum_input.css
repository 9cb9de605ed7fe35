.input:has([aria-invalid="true"]) { border-color: var(--destructive) }
