// Estimates how hard a match-three level is, by playing random games.

pub module
