junction bridge 0 0
junction village 2000 0
road bridge village
ice black on bridge village 0

unit sensor on bridge village 0
unit near on bridge village 150
unit far on bridge village 290
report black by sensor at 0

car ann leaves 0 speed 72 via village bridge
