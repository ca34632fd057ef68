
975793519 7996 10 2 4958
