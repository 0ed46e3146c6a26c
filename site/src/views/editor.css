.numbered { --code-min-height: 10rem; --code-max-height: 50vh; min-width: 0 }
