import ./amount { Amount }

// What a comparison says: so many of one vessel fill so many of another. `poured` and `filled` are
// the vessels' ids.
pub data Figures { poured_count: Amount, poured: Text, filled_count: Amount, filled: Text }
