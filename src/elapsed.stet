// Words a time since the service's start, as both the closing log and the states give it.

pub fn seconds(time: Duration) -> Text { "{time.float_seconds().to_fixed(3)}s" }
