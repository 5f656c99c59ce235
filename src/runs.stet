// Runs of blocks.

// The blocks from `first` up to, but not including, `end`.
pub data Run { first: Size, end: Size }
