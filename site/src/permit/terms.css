.terms { flex: 0 1 34rem }
