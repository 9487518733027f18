
1636628779 7850 22 2 4926
