h2, p, li { overflow-wrap: anywhere }
ul { margin-block: 0.5rem 0 }
