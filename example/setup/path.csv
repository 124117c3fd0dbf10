stretch,latitude,longitude
Church Lane,51.2500,-0.3100
Long Meadow,51.2540,-0.3100
Long Meadow,51.2570,-0.3100
Beech Wood,51.2600,-0.3100
,51.2640,-0.3100
