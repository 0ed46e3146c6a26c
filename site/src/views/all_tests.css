.numerals { display: inline-flex; gap: 0.25rem }
