aside { grid-area: side; padding: 16px; overflow: auto; }
