.steps { display: grid; gap: 0.6rem; margin: 0; padding: 0; list-style: none; text-align: start }
.steps li { display: flex; align-items: center; gap: 0.6rem; margin: 0; font-size: 1.1rem }
.steps .done { color: var(--success) }
.deals { display: grid; gap: 0.4rem; max-width: 17rem; margin-inline: auto; text-align: center }
.deals button { margin: 0 }
