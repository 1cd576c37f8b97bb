.heading { justify-content: space-between; }
h2 { font-size: 1.5rem; }
