dd9e7362 00000000000000000010
