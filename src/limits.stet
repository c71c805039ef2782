// The sizes and quotas of what callers may store. The spec speaks of dozens of kits.

pub type Name = Text where 1 <= it.char_count() <= 100

pub const max_supplies = 100
