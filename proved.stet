// This module is only here for its proofs, and nothing imports it. Each call's own claims are in
// repetition.stet. The parts below have those that take several calls, or particular arguments.

// This covers all of the package's modules.
must only panic explicitly

import ./groupings { can_fail, is_total }
import ./repetition { Piece, Pieces, Step }

part laws/item_types  // Every call's claims hold for six types of item.
part laws/copies      // Containers only share the pieces that they inherited.
part laws/joining     // `concat` doesn't panic, and a path numbers its parts as they were given.
part laws/folding     // A fold's claims hold for any functions on Ints, and it doesn't panic.
part laws/sums        // A checked sum over Int items is exact.
