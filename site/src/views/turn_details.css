.figures { display: grid; grid-template-columns: repeat(3, 1fr); gap: 8px; }
dd { font-size: 16px; font-weight: 600; }
