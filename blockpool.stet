// A persistent allocator that allocates a block and links it from its owner in one crash-safe step.

pub module

import ./region

pub type Region = region.Region
pub type Crash = region.Crash
pub type PowerLost = region.PowerLost
