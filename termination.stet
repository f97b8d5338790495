// An importer that says `must terminate` has to see that each of the package's loops ends without
// using a claim. So a loop that only ends because of one also tests its measure as it runs.

// This is proved never to fail.
pub fn check_less(smaller: Int, larger: Int) { require smaller < larger }
