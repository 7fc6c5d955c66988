
1176614866 19151 35 2 3451
