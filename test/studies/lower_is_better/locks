f1dee4b8 00000000000000000024
