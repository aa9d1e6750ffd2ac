// A restart that staff asked for, from its `ok` until the demo is ready or has no host left to try.

pub type RestartError = unknown_demo | asleep | not_now

pub data Restart {
  origin: Text,  // the host of the old run
  // the host that's being tried, once the origin has failed or lost the room
  fallback: Text? = none,
}

// Where the new run is to be.
pub fn Restart.host(self) -> Text { @fallback else @origin }
