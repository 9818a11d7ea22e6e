title Grey Crag round, 14 October
bus   16:45
dark  17:50
spare 10 min

walker Ann,    4.4 km/h
walker Bernd,  4.0 km/h, up 360 m/h
walker Carmen, 3.8 km/h, up 320 m/h, tires 10%
walker Dilys,  4.5 km/h, tires 40%
walker Emil,   4.2 km/h, down 450 m/h

start   Bus stop,   08:30
section Footbridge, 2.4 km, up 90 m
section Larch hut,  2.1 km, up 280 m
  rest 15 min
  shortcut Forest road, to Bus stop, 3.6 km, down 370 m
section Windy col,  1.6 km, up 240 m
  rest 10 min
  shortcut Miners' path, to Tarn, 1.2 km, down 180 m
section Grey Crag,  0.9 km, up 150 m
  rest 30 min
  escape North ridge, to Oberdorf, 2.6 km, down 560 m, bus 17:30
section Tarn,       1.8 km, down 330 m
  rest 10 min
  shortcut Steps, to Bus stop, 2.2 km, down 430 m
  escape Beck path, no bus, down 300 m, to Mill inn, 2.5 km
section Bus stop,   4.6 km, down 430 m
