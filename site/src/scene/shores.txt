Mainland:
66,150 60,146 59.5,140 58.2,136.6 56.3,134.3 54.8,131 53.5,130 52.2,128.3 51,127.7 50.2,125.2
49.3,123.2 48.5,122.6 47.7,122.5 48.15,123 48.4,124.7 47.3,124.3 46.2,124 44.5,124.1 42.8,124.5
41.5,124.1 40.4,124.4 39.7,123.8 38.9,123.7 38,122.9 37.2,122.5 36.9,121.9 36.3,121.9 35.2,120.8
34.5,120.6 34.4,119.6 34,118.8 33.7,118.3 33.2,117.4 32.5,117.1 31.5,116.6 29.8,115.7 28.6,114.2
27.9,114.2 27.8,115 26.8,113.5 26,112.3 24.8,112.2 23.6,110.3 22.9,110 23.4,109.4 24.3,110.4
25.8,111.3 27.5,112.4 29,113.5 30.2,114.6 31.7,114.8 31.2,113.2 29,112.2 27.9,110.8 26.6,109.3
25.6,109.3 24.5,107.7 23.1,106.3 21.6,105.3 20.4,105.6 19.2,104.7 18.2,103.3 17.9,102 16.8,99.9
15.7,96.5 16.2,94.7 14.5,92.2 13.2,88.5 10,85.5 10,83 15,83.3 15.9,85 15.8,88.6 18.4,88 20.2,87.4
21.4,86.9 21.5,88.2 21,90.3 19.3,90.8 18.6,91.8 18.2,94.5 18.8,95.8 20.7,97.2 22.4,97.8 24.5,97.7
25.9,97.2 27.3,97.4 28.2,96.6 28.9,95.3 29.7,93.9 29.5,92.2 29.1,90.8 29.2,89.9 29,89.2 29.8,89.5
30.3,89.2 30.3,87.8 30.4,86.4 29.7,85.2 30.1,84.1 29.1,82.8 27.8,82.8 26.5,82.1 25.8,81.4
25.15,81.1 25.2,80.4 26.8,80 28.4,80.6 29.8,81.25 31,81.4 32.1,80.7 33,79.4 33.8,78.6 33.9,78
34.7,76.6 35.3,75.5 36.9,76 38,76.4 39.3,76.3 38,75.8 37.2,75.9 38.5,75.05 39.3,75.4 38.95,74.9
39.8,74.1 40.5,74 41,72 41,73.4 41.3,72.5 41.5,71 41.7,70 42.05,70.1 41.8,70.5 42.4,70.9 43.6,70.2
44.4,68.3 45.1,66.8 45.7,64.7 45.2,64.7 44.3,66.2 43.5,65.6 44.5,63.6 45.3,61 46,59.9 47,60.5
45.7,61.8 46.2,64.4 47.7,64.8 48,66.2 48.7,64.2 49.2,65.5 48.5,68.5 47,70.8 48.3,69.5 49.3,67.6
50.2,66.4 50.2,60.2 51.4,57.2 52.3,55.7 53.7,56.3 54.9,58.5 56.3,61.5 58.4,62.9 60.3,64.6 58.3,67.6
59,69.4 61,69.8 62.3,73.7 62.4,78 60,77.4 58.7,78.5 57,76.6 55.6,77 54.6,79.6 52.3,78.6 51.2,79.6
52.9,82.2 55.1,82.4 55.3,85 56.8,88.8 57.1,92.4 58.7,93.2 59,94.8 61.2,94 63,90.7 66,87 72,95 72,140

Vancouver Island:
50.8,128.4 50.3,125.9 49.2,124.1 48.5,123.5 48.8,125.1 49.7,126.8

Newfoundland:
51.5,55.6 49.8,56.6 49.3,53.6 47.6,52.7 46.7,53.2 47.5,54.3 46.9,55.8 47.6,55.8 47.7,59.3 49.4,58.1
50.8,57.1

Cuba:
21.9,84.9 22.8,83.8 23.2,82 22.9,79.9 21.7,77.4 21,75.7 20.2,74.2 19.9,75.6 19.9,77.7 20.6,77.3
21.6,79 22.2,81.4 22.6,82.2 22.1,83.6

Hispaniola:
19.8,73.3 19.9,70.9 18.6,68.4 18.3,70.6 17.7,71.4 18.2,72.3 18.3,74.4 18.7,72.5

Jamaica:
18.4,78.3 18.4,76.9 17.9,76.2 17.8,77.4

Lake Superior:
46.7,92.1 47.8,90 48.8,88.2 48.7,86.5 47.9,85.7 47.9,84.9 46.6,84.6 46.7,85.8 46.5,87.3 46.9,88.3
47.4,87.9 46.6,90.4 46.9,90.9

Lakes Michigan and Huron:
41.65,87.3 42.9,87.85 44.1,87.55 45.1,87.05 44.6,88 45.7,87 46.05,85.4 45.95,84.6 46.2,83.3 45.9,81
44.8,79.9 44.55,80.4 45.2,81.5 44.2,81.65 43.3,81.8 43.05,82.4 44,82.8 43.65,83.8 44.4,83.3
45.25,83.5 45.7,84.8 44.9,85.7 43.9,86.45 42.8,86.2 42,86.6

Lake Erie:
41.7,83.4 42.05,82.6 42.6,81.3 42.85,79 42.2,80 41.5,81.7 41.4,82.6

Lake Ontario:
43.3,79.8 43.85,78.9 44.15,76.4 43.5,76.3 43.25,77.6

Lake Winnipeg:
50.4,96.9 51.7,97.1 53.1,99 53.8,98.7 53.6,97.8 51.6,96.5 50.6,96.4

Great Salt Lake:
41.7,112.9 41.3,112.3 40.8,112.3 41,112.8
