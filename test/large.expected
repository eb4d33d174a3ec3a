E8 at 2 levels: cb18ce7ce1709023
E8 at 4 levels: a3a053d27faddfa8
E8 at 8 levels: 02fa26ef5380878a
E8 at 16 levels: 341a69e97978acf3
E8 at 32 levels: 9920ced12e870fe2
E8 at 256 levels: 46b328db3a07c231
E7 at 4 levels: 48a1ed2baec69f5e
E7 at 16 levels: 5ed819003a6b7db6
E7 at 32 levels: 276dfd53b1a35eba
E7 at 512 levels: 39b7a8436363bffd
D4 at 4 levels: d6ac37495047cdea
D4 at 16 levels: 6ff885f6c4c9721a
D4 at 256 levels: 085b82470244a8e4
D4 at 512 levels: 7946bcaa55a966be
D4 at 32768 levels: d5d7f21840924233
Z8 at 16 levels: 452d2337735fc2d1
Z8 at 256 levels: 3dc4a003127188ff
Z3 at 65536 levels: c78a211f151357ac
Z16 at 16 levels: efc2ebb4fe523b60
D16 at 16 levels: 31520b4f9b2000fd
Reed-Muller at 4 levels: f43d6bddd03f778c
Reed-Muller at 16 levels: 775ddb348b9cba25
Golay at 2 levels: f0013b628ce50ed4
Golay at 4 levels: 5b18993aac604f34
Golay at 8 levels: ec18c4f7b670f7f1
A random (32, 16) code at 2 levels: e822a7079b9939ee
A random (32, 16) code at 4 levels: c10c192c68ea31b6
