.register { padding: 1rem }
