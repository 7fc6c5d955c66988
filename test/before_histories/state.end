
1155267792 11256 30 2 2877
