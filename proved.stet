// Has the laws about any series of calls proved along with the package. They're only here for their
// proofs, and the package's users can't import them.
import ./laws/corrections
import ./laws/doubt
import ./laws/rows
import ./laws/sticking
import ./laws/timing
