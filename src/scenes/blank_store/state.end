
777997513 3556 11 2 2665
