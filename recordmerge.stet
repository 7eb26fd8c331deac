// Merges two edited copies of a nested value against their original.

pub module

import ./core/values

pub type Value = values.Value
pub type Number = values.Number
