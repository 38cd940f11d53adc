// Compares two first-match rule lists by their effect.

pub module

part schema, conditions, region

import big { Nat }
import ./core/block { Block, Point }
import ./core/int_set { IntSet }

// The integers from low to high, including both.
pub type Range = int_set.Range
