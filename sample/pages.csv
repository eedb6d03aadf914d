page,hand
f001,J. Moss
f002,A. Reed
f003,T. Hobb
f004,J. Moss
f005,A. Reed
f006,T. Hobb
f007,J. Moss
f008,A. Reed
