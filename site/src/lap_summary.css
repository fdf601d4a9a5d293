.shares { display: flex; flex-wrap: wrap; justify-content: center; gap: 0.5rem; margin-block: 0; padding: 0; list-style: none }
.shares li { margin: 0; padding: 0.3rem 0.8rem; border-radius: 1.2rem; background: var(--selected) }
.shares b { margin-inline-start: 0.2rem; color: var(--primary-text) }

.stepper { display: flex; align-items: center; justify-content: space-between; gap: 0.5rem }
.stepper button { margin: 0 }
