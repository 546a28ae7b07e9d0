.findings { display: grid; gap: 8px; margin: 0; padding: 0; list-style: none; outline: none; }
.findings:empty { display: none; }

li { display: grid; justify-items: start; gap: 7px; margin: 0; padding: 10px 12px; border-radius: var(--radius); background: var(--raised); }
li .plain { display: grid; justify-content: start; gap: 0; width: 100%; text-align: start; cursor: pointer; }
li .plain:hover strong { text-decoration: underline; }
li strong { color: var(--sun); }
li.serious strong { color: var(--fault); }
small, p { margin: 0; color: var(--faint); font-size: 12.5px; }

.all-clear { display: grid; justify-items: center; gap: 8px; padding: 48px 16px; color: var(--antenna); font-size: 17px; text-align: center; }
.all-clear :global(svg) { width: 36px; height: 36px; }
