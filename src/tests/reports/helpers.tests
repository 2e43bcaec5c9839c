// The tests in this folder go all the way from the text of the logs to the text of the report.
import /src/bench { KnownClock, compare }
import /src/channels
import /src/logs { StateNames }
import /src/report { Report }

const header = "sample,time,channel,value\n"

pub const same_clock = KnownClock { offset: 0, drift: 0 }

pub const altitudes = [0, 3500, 500, 3000, 1000, 5000, 0]

pub fn compare_texts(list: Str, fed: Str, stored: Str, known: KnownClock?) -> Report {
  compare_files(list, header + fed, header + stored, known)
}

pub fn compare_files(list: Str, fed: Str, stored: Str, known: KnownClock?) -> Report {
  listed = channels.parse(list)
  var states = StateNames(listed)
  fed_log = logs.parse(fed, :bench, listed, edit states)
  stored_log = logs.parse(stored, :recorder, listed, edit states)
  compare(listed, fed_log, stored_log, states, known)
}
