
6113361 15911 27 2 9037
