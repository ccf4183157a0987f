.behind { width: min(25rem, 100%); margin: auto; padding: 1.4rem }
h1 { font-size: 1.8rem }
