// Values that the tests of several modules share.
import ./tokens { Deal }

pub const bicycle = Deal { exchange: 1, text: "A bicycle for $80" }
pub const bargain = Deal { exchange: 1, text: "A bicycle for $8" }
pub const other_bicycle = Deal { exchange: 2, text: "A bicycle for $80" }
