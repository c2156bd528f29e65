// Brings the public modules together, so that a claim about the whole library covers them all.

import ./device
import ./simulator
import ./unhang
