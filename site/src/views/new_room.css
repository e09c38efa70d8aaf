.new-room { width: min(34rem, 100vw - 1.5rem); max-width: none }
.poses { display: grid; grid-template-columns: 1fr 1fr; gap: 0.75rem }
.poses button { display: grid; gap: 0.25rem; padding: 0; border-radius: 0.5rem; text-align: center }
.poses svg { width: 100%; height: auto; border-radius: 0.5rem }
.poses button:hover svg { box-shadow: 0 0 0 2px var(--primary) }
footer { display: flex; align-items: center; justify-content: space-between }
