id,title,subjects,tag_limit
b1,Songs on the Ward,music-therapy,
b2,Drumming Together,drum-circles|meter,
b3,"Listening, Healing",music-therapy,2
b4,A History of Harmony,music|arts,
b5,Keeping Time,rhythm,
b6,The Talking Cure,therapy|psychology,
