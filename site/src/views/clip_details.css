.amounts { display: grid; grid-template-columns: repeat(auto-fill, minmax(96px, 1fr)); gap: 6px 8px; }
.amounts:empty { display: none; }
dd { font-weight: 600; }
