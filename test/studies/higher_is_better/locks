71cc8443 00000000000000000037
