ca5eca11 00000000000000000008
