form { display: grid; grid-template-columns: minmax(0, 1fr) auto; gap: 0.4rem }
label, form p { grid-column: 1 / -1 }
input, form button { height: 2.75rem }
form p { color: var(--wrong) }

.lucky { --tone: var(--gold) }
.sure { margin-block: 0.6rem }
