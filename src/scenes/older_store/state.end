
3834906110 3236 16 2 2217
