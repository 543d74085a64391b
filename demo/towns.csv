town,county,state
Bend,Deschutes County,Oregon
Redmond,Deschutes County,Oregon
Sisters,Deschutes County,Oregon
Salem,Marion County,Oregon
Keizer,Marion County,Oregon
Burns,Harney County,Oregon
Boise,Ada County,Idaho
Meridian,Ada County,Idaho
