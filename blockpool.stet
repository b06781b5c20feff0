// A persistent allocator that allocates a block and links it from its owner in one crash-safe step.

pub module

import ./layout
import ./region

pub type Region = region.Region
pub type Crash = region.Crash
pub type PowerLost = region.PowerLost
pub type Schema = layout.Schema
pub type FormatError = layout.FormatError
pub type NotFormatted = layout.NotFormatted
pub type Damaged = layout.Damaged
