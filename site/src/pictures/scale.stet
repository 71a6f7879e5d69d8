// How large the pictures draw an amount of ice.
import ../rules/stack { block_pounds }

pub fn in_blocks(pounds: Int) -> F64 { F64(pounds) / F64(block_pounds) }

// On the chart, ice is a square whose area is in proportion to its tons.
pub fn ice_side(tons: F64) -> F64 { tons.sqrt() * 1.4 }
