# A sensor reports ice on a bridge, and gives the all-clear once it has been gritted.
expire-after 300

junction bridge 0 0
junction village 2000 0
road bridge village
ice black on bridge village 0

unit sensor on bridge village 0
unit mid on bridge village 290
unit back on bridge village 580

report black by sensor at 0
clear black by sensor at 150

car early leaves 0 speed 72 via village bridge
car told leaves 80 speed 72 via village bridge
car deaf leaves 80 speed 72 via village bridge
car later leaves 120 speed 72 via village bridge
outage deaf from 149 to 200
