// The date at the packhouse.
import settings
import tzdata
import zone { Zone }
import ./crop { Day }

pub fn zone_from_settings() -> Zone {
  settings.parsed("TIME_ZONE", tzdata.load, "a time zone, such as Africa/Johannesburg")
    else Zone.new_utc()
}

pub fn today() -> Day { settings.Given<Zone>.get().to_local(Clock.now()).date }
