# A bisque firing to cone 04
ramp to 100 at 60/h
hold 1h               # dry the ware out
ramp to 600 at 100/h
ramp to 1060 at 150/h
hold 10m
jump to 20            # let it cool by itself
