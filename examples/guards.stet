// Has the package's guards proved for the examples' values. The examples don't import proved.stet
// themselves, so that a user can copy them.

import /proved
import ./arm
import ./network
