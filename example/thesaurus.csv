id,name,broader
arts,Arts,
music,Music,arts
rhythm,Rhythm,music|meter
meter,Meter,rhythm
medicine,Medicine,
therapy,Therapy,medicine
psychology,Psychology,
music-therapy,Music therapy,music|therapy|psychology
drum-circles,Drum circles,music-therapy
