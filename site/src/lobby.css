.steps { display: grid; gap: 0.6rem; margin: 0; padding: 0; list-style: none; text-align: start }
.steps li { display: flex; align-items: center; gap: 0.6rem; margin: 0; font-size: 1.1rem }
.steps .done { color: var(--success) }
