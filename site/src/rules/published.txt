1: First Light, goal 3, par 1: 5 5 5 5 5 5 5 5 5 / 5 5 4 4 4 3 4* 4 5 / 5 4 2o 2 1 2 3 3* 5 / 4 3 2o 2 1 1 2 3 4 / 5 4 2o 2 1 2 3* 4 5 / 5 5 4 4* 4 4 4 5 5 / 5 5 5 5 5 5 5 5 5
2: Two Winds, goal 3, par 2: 5 5 5 5 5 5 5 5 5 / 5 5 5 4 4 4 5 5 5 / 5 5 4 3 2 3 4 5 5 / 5 4 3 2o 1 1 3 4 5 / 5 5 4ooo 3 1 2o 4 5 5 / 5 5 5 4 4 4 5 5 5 / 5 5 5 5 5 5 5 5 5
3: Coral Garden, goal 3, par 2: 5 5 5 5 5 5 5 5 5 / 5 5 4* 4 4 4 5 5 5 / 5 4 4 3 3 2o 4 5 5 / 4 4 3oo 2 1 1 3o 4 5 / 5 4 4oo 3 3* 2o 4 4 5 / 5 5 5 4 4* 4 4 5 5 / 5 5 5 5 5 5 5 5 5
4: The Lee, goal 3, par 3: 5 5 5 5 5 5 5 5 5 / 5 5 4ooo 4o 4 4oo 4 5 5 / 5 4* 4 3o 2 2 4 4 5 / 5 4 3 2 1 1 3 4 5 / 5 4 4 3o 2o 2* 4 4 5 / 5 5 5 4 4 4 4 5 5 / 5 5 5 5 5 5 5 5 5
5: Ring Reef, goal 4, par 3: 5 5 5 4 4 4 5 5 5 / 5 5 4 3 3oo 3oo 4oo 5 5 / 5 4 3 4 4 4* 3 4 5 / 5 3o 4 2 1 2 4 3 5 / 5 4 3 4* 1 4o 3 4 5 / 5 5 4* 3 3oo 3oo 4 5 5 / 5 5 5 4 4 4 5 5 5
6: Long Spit, goal 4, par 4: 5 5 5 5 5 5 4 4 4 / 5 5 5 5 4 4 3 3 4 / 5 5 4 4* 3 2 2 3* 4oo / 5 4 4 2o 1 1 3 4oo 5 / 4 3oo 2o 2* 1 3 4 5 5 / 4 3 3 4 4o 4 5 5 5 / 4o 4 4ooo 5 5 5 5 5 5
7: Horseshoe, goal 5, par 4: 5 5 4 4 4 4 4* 5 5 / 5 4 3oo 3 3 3* 3 4 5 / 4* 3 4 4 4 4 4ooo 5 5 / 4 3 4 2o 1 2 4 5 5 / 4 3o 4 1 2o 1 4o 5 5 / 5 4o 3 4oo 4 4 3 4o 5 / 5 5 4* 3 3oo 3 4 5 5
8: The Narrows, goal 5, par 5: 5 5 5 5 5 5 5 5 5 / 4o 4 4ooo 4 5 4 4o 4 4 / 4* 3* 3o 4 4* 4 3 3o 4 / 4 3 2 2o 1 2o 2 3oo 4 / 4 3 3 4 1 4 3 3o 4 / 4o 4* 4 4o 4 4 4 4 4 / 5 5 5 4oo 4o 4 5 5 5
9: Dogleg, goal 5, par 5: 5 4* 4* 4o 5 5 5 5 5 / 5 4 3 3 4 5 5 5 5 / 5 4oo 3oo 2 3 4 4 5 5 / 5 5 4o 2o 1 1 3 4 5 / 5 5 4 4 1 2* 2 3 4 / 5 5 5 4ooo 4 3* 3 3o 4 / 5 5 5 5 5 4oo 4 4o 4oo
10: Old Crater, goal 6, par 5: 5 5 4 4o 4 4 4* 5 5 / 5 4 3oo 3* 2 3 3o 4oo 5 / 4* 3 4 4 4o 4o 4 3oo 4o / 4* 2 4 1 2 1 4 2o 4 / 4 3 4 2 1 2 4 3oo 4oo / 5 4o 3 4 4* 4 3o 4 5 / 5 5 4o 3o 3 3 4 5 5
11: Compass Rose, goal 6, par 6: 5 5 5 4o 3 4 5 5 5 / 5 5 4oo 4 2* 4* 4 5 5 / 4ooo 4o 4 3o 1 3 4 4oo 4 / 3o 3o 2 1 1 1 2 3 3 / 4* 4oo 4* 3o 2 3 4 4 4o / 5 5 4 4ooo 2 4o 4 5 5 / 5 5 5 4 3* 4 5 5 5
12: Tern Atoll, goal 7, par 6: 5 4 4 3 3 3 4o 4 5 / 4oo 4 3 4 4 4ooo 3 4 4 / 4* 3* 4o 2o 1 2 4* 3o 4 / 3oo 4 4oo 1 2 1 4o 4o 3 / 4 3 4 2o 1 2* 4o 3 4o / 4 4 3 4ooo 4* 4 3 4 4o / 5 4 4 3 3oo 3 4 4 5
13: Petrel Patch, goal 6, par 3: 5 5 4* 4 4oo 5 5 5 5 / 5 5 4o 3* 3o 3oo 4o 5 5 / 4ooo 3* 4oo 1 2 4oo 3o 5 5 / 4 3 1 2 1 4o 3 5 5 / 4 4* 1 1 3o 4ooo 5 5 5 / 5 3 3 3 3 5 5 5 5 / 5 4 4oo 3 4 5 5 5 5
23: Cowrie Cay, goal 6, par 4: 5 5 5 5 3oo 4 4 5 5 / 5 5 5 3* 4oo 3oo 3o 4 5 / 5 5 3 3* 1 3 1 3 3oo / 5 4ooo 4* 3o 1 1 1 2* 3 / 5 5 4 4o 1 3oo 4 3o 3 / 5 5 5 4 4 4 4o 3 5 / 5 5 5 5 4oo 4o 5 5 5
93: Cowrie Shoal, goal 7, par 4: 5 5 5 4 3 3 5 5 5 / 5 5 3 4oo 2o 4ooo 3oo 4o 5 / 5 4 4ooo 3 1 1 4 4ooo 5 / 5 5 4* 4* 1 1 1 3 4oo / 5 5 4* 4o 3o 2 4* 3oo 4ooo / 5 5 5 5 4 3 4oo 5 5 / 5 5 5 5 5 4 5 5 5
222: Frigate Bank, goal 4, par 4: 5 5 5 3o 4 4o 3 5 5 / 5 4* 4ooo 3 3o 2 3 4oo 5 / 5 4ooo 3oo 1 2 2* 2o 3 4o / 5 4 4 3 2* 2 3o 4 5 / 5 5 5 4 4ooo 3* 4 5 5 / 5 5 5 4oo 4 4 5 5 5 / 5 5 5 5 4ooo 5 5 5 5
1252: Turtle Cay, goal 6, par 3: 5 5 3o 3 1 2 4 4 5 / 5 4 3 2o 2 3oo 4ooo 5 5 / 5 5 4ooo 3o 2o 3oo 3 4 5 / 5 5 4* 4oo 1 3 4* 5 5 / 5 4o 4ooo 4 2 4 4 4 5 / 5 5 5 4* 4oo 4o 5 5 5 / 5 5 5 4 4* 5 5 5 5
1388: Pearl Patch, goal 6, par 5: 5 5 4 4ooo 3 4 5 4 5 / 5 4ooo 4 4o 4 4ooo 3 3 5 / 4 4* 3 1 2o 3 3 3o 4oo / 5 4 4 3o 1 2* 2 2 3 / 5 4* 4 4oo 1 3 3o 4 3 / 5 5 5 4* 3o 4oo 4 3 4 / 5 5 5 4 4 5 5 4ooo 5
999999: Turtle Bank, goal 5, par 4: 5 4oo 4 4o 5 5 5 5 5 / 4o 3 4o 4 4oo 3 4 5 5 / 4 4 2 1 3 3o 3 3 4 / 4 4oo 1 2o 2o 2 2o 4* 4 / 5 4* 4o 4oo 3 3 3 3oo 5 / 5 5 4 4 4 4* 4 4* 5 / 5 5 5 5 5 4 5 5 5
