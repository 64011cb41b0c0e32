// Routes telephone calls by their longest matching prefix, in at most three table reads.

pub module

import ./number

// A number of up to 15 digits. Make one with `Number.parse`.
pub type Number = number.Number
