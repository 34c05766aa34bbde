# matchthree
A Stet package that estimates how hard a match-three level is, by playing thousands of random games.
