# Two routes from Malvern depot, which share St Kilda Road and a terminus. The times are made up.
repeat 20m

# Route 5: Malvern to Melbourne University and back
depart 5-malvern     14:00
depart 5-anzac       14:08
arrive 5-uni-in      14:08
depart 5-uni         14:12
arrive 5-malvern-in  14:17
gap 5-malvern     5-anzac       27m     +1  "running time"
gap 5-anzac       5-uni-in      18m     +1  "running time"
gap 5-uni-in      5-uni         3m          "turn the tram"
gap 5-uni         5-malvern-in  43m30s  +2  "running time"
gap 5-malvern-in  5-malvern     2m30s   +1  "turn the tram"

# Route 72: Camberwell to Melbourne University and back
depart 72-camberwell     14:14
depart 72-anzac          14:10
arrive 72-uni-in         14:10
depart 72-uni            14:16
arrive 72-camberwell-in  14:09
gap 72-camberwell     72-anzac          34m    +2  "running time"
gap 72-anzac          72-uni-in         19m    +1  "running time"
gap 72-uni-in         72-uni            3m         "turn the tram"
gap 72-uni            72-camberwell-in  51m    +3  "running time"
gap 72-camberwell-in  72-camberwell     2m30s      "turn the tram"

# Shared track
gap 5-anzac   72-anzac  1m30s      "shared track"
gap 72-anzac  5-anzac   1m30s  +1  "shared track"
gap 5-uni     72-uni    2m         "shared terminus"
gap 72-uni    5-uni     2m     +1  "shared terminus"

# Crews
gap 72-uni-in  5-uni  2m  "driver changes to route 5"
