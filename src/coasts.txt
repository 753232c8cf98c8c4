# Coasts sketched by hand, as latitude,longitude pairs. Each paragraph is one closed shape.
# They're only for finding one's bearings, and get rougher with distance from Iceland.

# Iceland
63.81,-22.7 64.08,-22.7 64,-22.3 64.15,-21.95 64.32,-22.1 64.52,-22 64.55,-22.35 64.78,-22.45
64.8,-23.5 64.74,-23.8 64.88,-24.05 65.07,-22.75 65.03,-21.8 65.16,-22.55 65.42,-21.8 65.55,-22.7
65.42,-23.9 65.5,-24.53 65.8,-24.1 66.06,-23.8 66.2,-23.4 65.95,-22.5 66.2,-22.95 66.43,-23.1
66.46,-22.4 66.26,-22 66,-21.35 65.7,-21.45 65.2,-21.1 65.67,-20.7 65.52,-20.45 66.08,-20.42
66.12,-20.1 65.75,-19.55 66.07,-19.4 66.19,-18.85 65.7,-18.1 66.17,-18.25 65.98,-17.55 66.2,-17.1
66.15,-16.55 66.5,-16.5 66.53,-16 66.15,-15.4 66.38,-14.55 66.05,-15.05 66.03,-14.7 65.75,-14.8
65.78,-14.33 65.52,-13.62 65.08,-13.5 64.8,-13.85 64.4,-14.53 64.24,-14.97 64.23,-15.4 64.03,-16.2
63.8,-16.65 63.72,-17.7 63.52,-17.95 63.39,-18.75 63.53,-19.7 63.53,-20.15 63.86,-21.2 63.83,-21.7

# Faroe Islands
62.1,-7.5 62.3,-7.2 62.39,-6.55 62.3,-6.3 62.05,-6.65 61.8,-6.65 61.4,-6.68 61.6,-6.95 61.95,-6.9

# Jan Mayen
70.83,-9.05 71,-8.55 71.16,-8.2 71.15,-7.95 71,-8.05

# Shetland
59.86,-1.28 60.25,-1.7 60.55,-1.55 60.84,-0.85 60.6,-0.8 60.15,-1.1

# Orkney
58.75,-2.95 58.88,-3.4 59.13,-3.33 59.35,-2.9 59.27,-2.4 58.93,-2.7

# Outer Hebrides
58.51,-6.26 58.2,-7.1 57.8,-7.1 57.6,-7.55 56.95,-7.5 57.55,-7.1 57.9,-6.5 58.23,-6.15

# Great Britain
50.07,-5.7 50.6,-4.9 51.02,-4.53 51.23,-4.1 51.2,-3.05 51.6,-2.7 51.38,-3.3 51.7,-4.4 51.62,-5.05
51.9,-5.3 52.4,-4.08 52.9,-4.13 52.8,-4.75 53.4,-4.55 53.35,-3.1 54.1,-2.85 54.5,-3.63 54.95,-3.2
54.65,-4.9 55,-5.17 55.5,-4.63 55.9,-5 55.3,-5.75 56.3,-5.6 56.73,-6.22 57.1,-5.8 57.45,-6.75
57.7,-6.3 57.5,-5.85 57.9,-5.4 58.62,-5 58.64,-3.03 58.3,-3.25 57.55,-4.2 57.7,-3.3 57.68,-1.95
57.45,-1.8 56.45,-2.8 56,-3.2 56.03,-2.6 55.58,-1.63 54.65,-1.15 54.12,-0.1 53.1,0.33 52.8,0.25
52.97,0.9 52.7,1.7 52.1,1.6 51.5,0.6 51.37,1.43 50.92,0.97 50.74,0.25 50.6,-2 50.68,-3.3 50.22,-3.7
50.35,-4.5 49.97,-5.2

# Ireland
55.38,-7.37 55.2,-6.1 54.5,-5.45 54,-6.3 53,-6.02 52.18,-6.37 51.8,-8.1 51.45,-9.8 52.12,-10.45
52.55,-9.8 53.22,-8.98 53.42,-10.15 54.28,-10.05 54.3,-8.55 54.68,-8.75 55.15,-8.28

# Greenland
59.8,-43.9 61.5,-42.3 63.2,-41 64.3,-40.4 65.1,-39.8 65.6,-37.5 66.3,-34.9 67.6,-33 68.2,-31.3
68.5,-27.5 69.3,-24.5 70.15,-22.1 70.3,-25.5 71.1,-25 70.45,-22.7 70.5,-21.5 72.1,-22 73.5,-20.4
74.3,-19.3 75.2,-17.7 75.9,-19.8 76.8,-18.5 78,-19.5 79.2,-17.7 80.3,-16 81.4,-11.5 82,-20 82.8,-21
83.6,-33 83,-46 82,-56 81.1,-62 80.1,-67 79.2,-65.5 78.2,-72.7 77,-71 76,-67 76,-62 75,-58 72.8,-56
71.5,-55.5 70.7,-52 70.3,-54.8 69.3,-53.8 69.3,-51 68.5,-53 66.9,-53.8 65.4,-52.9 64.2,-52 62,-49.7
60.8,-48.2 60.7,-46

# Svalbard
76.5,16.5 77.5,13.9 78.3,12.5 79.7,10.7 80,16.3 80.5,20 80.1,27 79.3,24.5 79.3,19.8 78.6,21.5
77.8,24.7 77.3,22.5 77.5,20.9 78.4,19.3

# Novaya Zemlya
70.6,57.3 70.8,53.5 71.8,51.5 73.5,54 75.2,56.5 76.2,61 77,68 76.2,68 75,60.5 73.3,56.8 72,55.4

# Zealand
55.75,11 56.1,12.4 55.6,12.6 54.95,12.4 54.65,11.4

# Mainland Europe, the Near East and North Africa, closed far inland
68.5,68 69.8,61 68.4,58 68.9,54 66.8,47 68.5,44 66.2,43.5 65.5,39.8 64.6,40 63.9,37 64.6,34.8
66.9,32.6 66.1,38.5 66.9,41.2 68,39.8 69.3,34 70.3,31 71.1,28 71.15,25.7 70.6,22 70.1,18.7 69.2,16
67.9,12.9 68.3,16 67.3,14.3 66,12.3 64.8,10.9 63.7,8.5 62.9,6.9 62.2,5.1 61,4.7 59.3,5.2 58.6,5.6
58,7.1 58.2,8.3 59,9.9 59.6,10.6 58.4,11.3 57.4,12 56.6,12.9 55.4,12.9 55.4,14.2 56.1,14.7 56.1,15.9
57.5,16.7 58.6,16.9 59.7,19 60.7,17.2 62.3,17.5 63.7,20.4 64.5,21.5 65.1,21.4 65.8,22.6 65.8,24.3
65,25.3 63.1,21.4 61.5,21.5 60.6,21.3 59.85,23 60.5,28 59.95,30.2 59.4,28 59.5,25 59.2,23.5
58.3,24.4 57,24.1 57.75,22.6 57,21.1 55.4,21 54.4,19.3 54.8,18.2 53.9,14.2 54.6,13.4 54,10.9
54.8,9.8 55.6,9.7 56.4,10.9 56.9,10.3 57.73,10.6 57.1,8.6 56.6,8.15 55.5,8.2 53.9,8.9 53.7,7.3
53.3,5.5 52.9,4.7 52,4.1 51.35,3.3 50.9,1.6 50.2,1.55 49.7,0.2 49.35,-0.3 49.7,-1.9 48.65,-1.5
48.85,-3.2 48.4,-4.8 47.8,-4.3 47.25,-2.3 46.1,-1.1 43.4,-1.7 43.6,-5.8 43.75,-7.8 43,-9.25 41,-8.65
38.75,-9.5 38.4,-8.8 37,-8.95 37.15,-6.8 36.1,-5.6 36.7,-4.4 36.75,-2.15 37.6,-0.7 38.75,0.2
39.5,-0.3 41,1 41.9,3.2 43.1,3.1 43.5,4 43.05,6.2 44.4,8.8 43.9,10.2 42.4,11.2 40,15.6 38,15.7
39,17.1 40.4,16.9 39.9,18.4 41.9,16 42.4,14.3 44.3,12.3 45.4,12.3 45.7,13.6 43.5,16 41.8,19.5
40.3,19.4 36.5,22.4 38,24 40.4,22.7 40.8,26 36.8,27.6 36.6,36 31.3,34.3 31,29 32.9,22 30.3,19
32.8,13 33.9,10.1 37,11 36.8,3 35.1,-2.2 35.8,-5.9 34,-6.9 32.5,-9.3 29.5,-10.1 27.9,-13 21,-17
10,-15 0,30 30,80

# North America, with its Arctic islands joined on, closed far inland
82.5,-62 83,-75 80,-100 76,-122 70,-130 70,-157 55,-135 30,-100 30,-81 35.3,-75.6 40.5,-74 41.7,-70
43.5,-70.3 45.2,-65.5 43.5,-65.8 46,-59.9 46.2,-64 48.8,-64.3 49.2,-67 50.2,-66 50.2,-60 52.1,-55.7
53.6,-56 55.2,-59.5 57,-61.5 60.3,-64.5 58.2,-67.7 61,-69.6 62.5,-74 62.3,-78 58.7,-78.5 56.5,-76.6
54.6,-79.5 51.3,-79.5 55,-82.5 58.8,-94.3 62,-93 64,-87.5 66.7,-81.7 69.8,-81 68,-73 65.3,-74
64.4,-78 62,-66 63.7,-68.5 62.7,-64.7 66.3,-67.5 65,-63.6 66.7,-61.3 68.3,-66 70.5,-68 73.6,-78
76.3,-79 78.5,-75 80.3,-69.5

# Newfoundland
51.6,-55.5 49.7,-56.7 49.3,-53.5 47.6,-52.7 46.65,-53.1 47.6,-56 47.6,-59.3 49.5,-58.1
