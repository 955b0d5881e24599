// The id of each drawer, which names its best and its kept game. Both are saved under it, so an id
// must never change.
import time

const day_prefix = "day-"

pub fn level_id(number: Int) -> Text { "level-{number}" }

pub fn day_id(day: time.Date) -> Text { "{day_prefix}{day}" }

pub fn is_day_id(id: Str) -> Bool { id.starts_with(day_prefix) }
