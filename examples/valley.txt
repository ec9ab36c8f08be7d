# Black ice on a bridge, beyond mobile coverage. East of it, the road forks: the hill road has
# roadside units, and the lake road has none.
warn-within 1200
expire-after 300
repeat-every 5
radio-range 300
radio-loss 10

junction town 0 0
junction fork 2400 0
junction hill 4400 400
junction lake 4400 -1500
road town fork
road fork hill
road fork lake

ice bridge on town fork 2000

unit bridge-1 on town fork 2120
unit bridge-2 on town fork 2260
unit fork on fork hill 0
unit hill-1 on fork hill 130
unit hill-2 on fork hill 270
unit hill-3 on fork hill 540

# The gritter finds the ice, and drives on toward the lake.
truck gritter leaves 0 speed 50 via town fork lake
report bridge by gritter

car early leaves 0 speed 80 via town fork
car from-hill leaves 150 speed 70 via hill fork town
car from-lake leaves 150 speed 70 via lake fork town
car from-town leaves 150 speed 70 via town fork hill
car turns-off leaves 150 speed 70 via hill fork lake
