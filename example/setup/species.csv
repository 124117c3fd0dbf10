family,genus,species,common_name,season,other_names
Pieridae,Pieris,brassicae,Large White,04-01..10-15,
Pieridae,Pieris,rapae,Small White,03-15..10-31,
Pieridae,Pieris,napi,Green-veined White,04-01..06-30; 07-10..09-30,
Pieridae,Anthocharis,cardamines,Orange-tip,04-01..06-15,
Pieridae,Gonepteryx,rhamni,Brimstone,01-01..12-31,
Nymphalidae,Aglais,io,Peacock,01-01..12-31,Inachis io
Nymphalidae,Aglais,urticae,Small Tortoiseshell,01-01..12-31,Nymphalis urticae
Nymphalidae,Maniola,jurtina,Meadow Brown,06-01..09-30,
Nymphalidae,Pyronia,tithonus,Gatekeeper,07-01..08-31,Hedge Brown
Lycaenidae,Polyommatus,icarus,Common Blue,05-01..09-30,
Lycaenidae,Celastrina,argiolus,Holly Blue,03-20..06-15; 07-10..09-15,
