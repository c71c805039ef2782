// The sizes and quotas of what callers may store. The spec speaks of dozens of kits.
import server/http

type ShortText = Text where 1 <= it.char_count() <= 100

// For names in requests. Stored ones are read as Text, since an older database may have blank ones.
pub type Name = ShortText where not it.is_blank(), "can't be blank"

pub const max_supplies = 100
pub const max_kits = 200

// How many expiry dates may be entered for one supply in one kit, or in the bag. There, a date
// that hasn't passed is only counted against those of in-date spares.
pub const max_dates = 30

// A number of packs in one request.
pub type Packs = Int where 0 <= it <= 100_000

// The time between rounds, or how far ahead waste is projected.
pub type Days = Int where 1 <= it <= 3650

// A plan is checked inside a transaction, which is idle meanwhile. That took 4 s for one that had
// 190,000 carry-overs.
pub const longest_check = 30s

// For the routes that read every kit, or a whole plan.
pub const survey_limits = http.Options { cpu: longest_check, time_limit: 5m, memory: 1 << 30 }
