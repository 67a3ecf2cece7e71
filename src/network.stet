// All that is remembered from one run to the next.
import json { Json }
import time { Date }

pub type Network { pub readonly dates: Set<Date> = Set() }
  // No date is ever forgotten.
  claim every method {
    every date in old @dates { @dates.has(date) }
  }

pub Network is Json { is_saved = true }

pub fn Network.new() -> Network { Network {} }

pub fn Network.add_date(edit self, date: Date) {
  claim @dates.has(date)

  @dates.add(date)
}
