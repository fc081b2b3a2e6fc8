Essay,Marker,Content,Structure,Language,Style
E109,sanna,10,10,10,10.5
E003,Juha,9,9,9,9
E015,Sanna,7,7,6,6
E001,Rehtori,5,5,5,15
