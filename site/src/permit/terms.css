.terms { flex: 2 1 30rem }
