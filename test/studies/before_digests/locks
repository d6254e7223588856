c3e8863a 00000000000000000004
