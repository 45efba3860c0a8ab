
1807755439 2710 12 2 1848
