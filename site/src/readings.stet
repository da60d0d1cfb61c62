// A reading that someone has entered, and how to tell whether the server has it.
import json { Json }
import ../../share/noises { Noise }
import ../../src/reports { LoggedNoise }

// unsaved.stet keeps these on the device as JSON.
pub data Reading { sculpture_id: Text, run: Int, noise: Noise }

pub Reading is Json

// `log` is that of the reading's run. Someone else's report of the noise doesn't count.
pub fn Reading.is_in(self, log: [LoggedNoise]) -> Bool {
  log.any(logged => logged.is_mine and logged.heard.noise == @noise)
}

// A log on the screen may be out of date, so this asks the server, for as long as that takes. It
// returns none if it's refused, which the screen's own queries will explain.
pub fn up_to_date_log(sculpture_id: Str, run: Int) -> List<LoggedNoise>? {
  loop {
    return await Server.reports.list(sculpture_id, run) catch error {
      if error.kind is not :unreachable { return none }
      await sleep(2s)
      continue
    }
  }
}
