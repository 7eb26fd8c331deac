# recordmerge
Merges two edited copies of a nested value against their original.
