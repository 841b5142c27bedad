.parent { --gap: 0.5rem }
.child-actions { --gap: 0.25rem; flex-wrap: nowrap; justify-content: end }
.parent + .parent { margin-top: 0.5rem }
