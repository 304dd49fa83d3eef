test "the defaults, and the smallest and largest pools, are accepted" {
  expect Config {}.check() succeeds
  expect Config { workers: 1, shard_size: 1, max_overlap: 0 }.check() succeeds
  expect Config { workers: 253, lane_workers: 1 }.check() succeeds
}

fn complaint(config: Config) -> Text {
  config.check() catch e { return "{e}" }
  "accepted"
}

test complaint {
  Config { workers: 0 }                => "workers must be from 1 to 253"
  Config { workers: 254 }              => "workers must be from 1 to 253"
  Config { shard_size: 0 }             => "shard_size must be from 1 to 64"
  Config { workers: 3 }                => "shard_size must be from 1 to 3"
  Config { max_overlap: -1 }           => "max_overlap must be from 0 to 3"
  Config { max_overlap: 4 }            => "max_overlap must be from 0 to 3"
  Config { search_limit: 3 }           => "search_limit must be at least 4"
  Config { queue_capacity: 0 }         => "queue_capacity must be at least 1"
  Config { outcome_capacity: 0 }       => "outcome_capacity must be at least 1"
  Config { outcomes_per_customer: 0 }  => "outcomes_per_customer must be at least 1"
  Config { time_limit: 0s }            => "time_limit must be more than 0s"
  Config { overruns_to_quarantine: 0 } => "overruns_to_quarantine must be at least 1"
  Config { overrun_window: -1s }       => "overrun_window must be more than 0s"
  Config { hold_capacity: 0 }          => "hold_capacity must be at least 1"
  Config { hold_limit: 0s }            => "hold_limit must be more than 0s"
  Config { lane_workers: 0 }           => "lane_workers must be from 1 to 190"
  Config { workers: 253 }              => "lane_workers must be from 1 to 1"
  Config { trial_interval: 0s }        => "trial_interval must be more than 0s"
  Config { trials_to_release: 0 }      => "trials_to_release must be at least 1"
  Config { check_interval: 0s }        => "check_interval must be more than 0s"
  Config { stop_after: 0s }            => "stop_after must be more than 0s"
}
