title A big club's long day
bus   18:30
dark  19:10
spare 10 min

walker Member 1, 3.60 km/h, tires 14%
walker Member 2, 3.94 km/h, tires 26%
walker Member 3, 4.28 km/h, tires 37%
walker Member 4, 4.61 km/h, tires 17%
walker Member 5, 4.95 km/h, tires 29%
walker Member 6, 3.84 km/h, tires 40%
walker Member 7, 4.18 km/h, tires 20%
walker Member 8, 4.52 km/h, tires 32%
walker Member 9, 4.86 km/h, tires 12%
walker Member 10, 3.74 km/h, tires 23%
walker Member 11, 4.08 km/h, tires 35%
walker Member 12, 4.42 km/h, tires 15%
walker Member 13, 4.76 km/h, tires 27%
walker Member 14, 3.65 km/h, tires 38%
walker Member 15, 3.99 km/h, tires 18%
walker Member 16, 4.32 km/h, tires 30%
walker Member 17, 4.66 km/h, tires 10%
walker Member 18, 5.00 km/h, tires 21%
walker Member 19, 3.89 km/h, tires 33%
walker Member 20, 4.23 km/h, tires 13%
walker Member 21, 4.57 km/h, tires 24%
walker Member 22, 4.90 km/h, tires 36%
walker Member 23, 3.79 km/h, tires 16%
walker Member 24, 4.13 km/h, tires 28%
walker Member 25, 4.47 km/h, tires 39%
walker Member 26, 4.81 km/h, tires 19%
walker Member 27, 3.70 km/h, tires 31%
walker Member 28, 4.03 km/h, tires 11%
walker Member 29, 4.37 km/h, tires 22%
walker Member 30, 4.71 km/h, tires 34%

start Post 0, 07:30
section Post 1, 0.8 km, up 57 m
  shortcut Bypass 1, to Post 3, 1.0 km, up 117 m
section Post 2, 0.6 km, up 82 m
section Post 3, 0.9 km, up 65 m
section Post 4, 0.6 km, up 53 m
  shortcut Bypass 4, to Post 6, 1.2 km, up 103 m
section Post 5, 0.9 km, up 79 m
  rest 10 min
section Post 6, 0.9 km, up 50 m
  shortcut Descent 6, to Post 24, 2.4 km, down 330 m
section Post 7, 0.9 km, up 39 m
  shortcut Bypass 7, to Post 9, 0.8 km, up 106 m
section Post 8, 0.8 km, up 47 m
section Post 9, 0.4 km, up 86 m
section Post 10, 0.7 km, up 46 m
  rest 10 min
  shortcut Bypass 10, to Post 12, 0.9 km, up 60 m
section Post 11, 0.5 km, up 46 m
  shortcut Descent 11, to Post 24, 4.1 km, down 605 m
section Post 12, 0.9 km, up 30 m
section Post 13, 0.4 km, down 30 m
  shortcut Bypass 13, to Post 15, 0.6 km, down 90 m
section Post 14, 0.5 km, down 56 m
section Post 15, 0.4 km, down 57 m
  rest 10 min
  shortcut Descent 15, to Post 24, 3.4 km, down 495 m
section Post 16, 0.6 km, down 51 m
  shortcut Bypass 16, to Post 18, 0.8 km, down 94 m
section Post 17, 0.7 km, down 51 m
section Post 18, 0.5 km, down 67 m
section Post 19, 0.7 km, down 70 m
  shortcut Bypass 19, to Post 21, 0.8 km, down 123 m
section Post 20, 0.8 km, down 55 m
  rest 10 min
  shortcut Descent 20, to Post 24, 1.7 km, down 220 m
section Post 21, 0.4 km, down 99 m
section Post 22, 0.8 km, down 56 m
  shortcut Bypass 22, to Post 24, 0.6 km, down 86 m
section Post 23, 0.5 km, down 53 m
section Post 24, 0.4 km, down 55 m
