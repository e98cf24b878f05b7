// Named systems for the tests to study.
import ../description
import ../model { Bounds, Job, Spawn, System }
import ./builders { job, one_pool, pool }
import ./generators

const photos_json: [u8] = embed "../../examples/photos.json"

pub fn photos() -> System { description.parse(photos_json) }

// A pool with no timeouts, which is full at this traffic.
pub fn full_at(traffic: F64) -> System { one_pool(1, [job(1.0 / traffic, none, 0)]) }

// Within its bounds, only fewer retries and more workers together make 1x safe.
pub fn needs_both() -> System {
  var system = one_pool(4, [Job { ..job(2.0, 20.0, 9), bounds: Bounds { low: 2, high: 9 } }])
  system.pools[0].bounds.high = 10
  system
}

// A system of its own, which gives up 3% of its jobs at any traffic that it can bear.
pub fn lossy_part() -> System {
  one_pool(100, [Job { ..job(1.0, none, 0), fail_percent: 3.0, max_given_up_percent: 2.34567 }])
}

// A job that isn't retried, so it has no storm, but more of it times out as its pool fills.
pub fn render(max_given_up_percent: model.GivenUpPercent) -> System {
  System {
    pools: [pool("web", 10)],
    jobs: [Job { ..job(4.3, 6.0, 0), name: "render", max_given_up_percent }],
  }
}

// A job that fails one time in twenty, and whose storm a budget of 41% holds just short of
// overload.
pub fn checkout(retry_budget_percent: model.BudgetPercent?) -> System {
  charge = Job {
    ..job(7.73, 6.0, 3),
    name: "charge",
    work_seconds: 0.9,
    fail_percent: 5.0,
    retry_budget_percent,
  }

  System { pools: [pool("web", 10)], jobs: [charge] }
}

// With a budget of 65%, a storm of charges holds the pool just short of overload at 1x. They wait
// nearly 10 s, which loses few of them, but most of the searches.
pub fn shop(retry_budget_percent: model.BudgetPercent) -> System {
  charge = Job { ..job(12.0, 10.0, 5), name: "charge", retry_budget_percent }
  search = Job { ..job(1.0, 5.0, 0), name: "search", work_seconds: 0.1 }
  System { pools: [pool("web", 20)], jobs: [charge, search] }
}

// Pool b is throttled by the waits behind its long job from 0.58x. Near 1x, pool a's retries flood
// it with short jobs, which make its waits shorter, so it's healthy again until pool a fills at
// 1.1x.
pub fn diluted() -> System {
  in_b = Job { ..job(0.0, none, 0), pool: 1, work_seconds: 0.1 }
  System {
    pools: [pool("a", 1), pool("b", 1)],
    jobs: [
      job(0.88, none, 0),
      Job { ..job(0.00088, 1.0, 25), spawns: [Spawn { job: 2, count: 200.0 }] },
      in_b,
      Job { ..in_b, per_second: 0.00044, work_seconds: 100.0 },
      Job {
        ..in_b,
        per_second: 0.00088,
        timeout_seconds: 80.0,
        fail_percent: 20.0,
        retries: 3,
        retry_budget_percent: 10,
      },
    ],
  }
}

// The same, but the longer this timeout is, the narrower the range in which pool b is throttled.
// It's around 0.81x, and from about 88.8 s it fits between the levels that are searched.
pub fn barely_diluted(timeout_seconds: model.Seconds) -> System {
  var system = diluted()
  system.jobs[4].timeout_seconds = timeout_seconds
  system
}

// From 1.5x, pools a and b keep each other swamped. A backlog in one of them alone clears until
// 2.25x. So does one in all three, since c then starves the job that feeds the other two.
pub fn two_of_three() -> System {
  feeder = Job { ..job(1.0, none, 0), pool: 2, spawns: [Spawn { job: 1, count: 1.0 }] }
  first = Job { ..job(0.0, 1000.0, 3), spawns: [Spawn { job: 2, count: 1.0 }] }
  second = Job {
    ..job(0.0, 1000.0, 3),
    pool: 1,
    spawns: [Spawn { job: 3, count: 1.0 }, Spawn { job: 4, count: 1.0 }],
  }

  System {
    pools: [pool("a", 18), pool("b", 12), pool("c", 20)],
    jobs: [feeder, first, second, job(0.0, none, 0), Job { ..job(0.0, 1000.0, 3), pool: 2 }],
  }
}

// The same with one more pool. From 1x, pools a, b and c keep each other swamped, but it takes a
// backlog in all three of them and none in d.
pub fn three_of_four() -> System {
  retried = job(0.0, 1000.0, 3)
  System {
    pools: [pool("a", 40), pool("b", 12), pool("c", 36), pool("d", 50)],
    jobs: [
      Job { ..job(1.0, none, 0), pool: 3, spawns: [Spawn { job: 1, count: 1.0 }] },
      Job { ..retried, spawns: [Spawn { job: 2, count: 1.0 }] },
      Job { ..retried, pool: 1, spawns: [Spawn { job: 3, count: 1.0 }] },
      Job {
        ..retried,
        pool: 2,
        spawns: [Spawn { job: 4, count: 1.0 }, Spawn { job: 5, count: 1.0 }],
      },
      job(0.0, none, 0),
      Job { ..retried, pool: 3 },
    ],
  }
}

// For each pick, `three_of_four` or else `two_of_three`, with up to twice its traffic.
pub fn needing_groups(picks: [(Bool, u8)]) -> List<System> {
  picks.map(((is_larger, share)) => {
    var part = if is_larger { three_of_four() } else { two_of_three() }
    part.jobs[0].per_second *= 1.0 + F64(share) / 256.0
    part
  })
}

// Three copies of `three_of_four`, with the copy's number in each name.
pub fn three_copies() -> List<System> {
  List.filled_by(3, position => {
    var part = three_of_four()
    for edit each in part.pools { each.name += "{position + 1}" }
    for at, name in ["feed", "first", "second", "third", "log", "audit"] {
      part.jobs[at].name = "{name}{position + 1}"
    }

    part
  })
}

// Pool b's storm lasts from 0.83x to just over 1x, where it begins to tip pool a over. Then pool
// a's storm starves it, and that one doesn't last by itself until a little higher.
pub fn relay() -> System {
  System {
    pools: [pool("a", 525), pool("b", 795)],
    jobs: [
      Job {
        ..job(4.8, none, 0),
        work_seconds: 0.029,
        spawns: [Spawn { job: 1, count: 7.1 }, Spawn { job: 2, count: 0.39 }],
      },
      Job {
        ..job(0.0, 0.27, 3),
        pool: 1,
        work_seconds: 0.027,
        spawns: [Spawn { job: 3, count: 0.33 }, Spawn { job: 4, count: 7.4 }],
      },
      Job { ..job(0.0, 6.1, 25), work_seconds: 1.9, spawns: [Spawn { job: 3, count: 0.24 }] },
      Job { ..job(3.1, 3.6, 25), pool: 1, work_seconds: 0.76 },
      Job { ..job(0.49, 230.0, 2), work_seconds: 0.57 },
    ],
  }
}

// Updates and resyncs keep each other swamped from 0.37x. At 1x, exports crowd them out, and the
// exports' own storm doesn't last until a little higher.
pub fn dips() -> System {
  description.parse("""
    \{"pools": [\{"name": "sync", "workers": 20}, \{"name": "main", "workers": 14}], "jobs": [
      \{"name": "export", "pool": "main", "per_second": 1, "work_seconds": 2,
        "timeout_seconds": 500, "retries": 5},
      \{"name": "import", "pool": "main", "per_second": 0.06, "work_seconds": 4,
        "spawns": [\{"job": "update", "count": 0.3}]},
      \{"name": "update", "pool": "main", "work_seconds": 0.07, "timeout_seconds": 20,
        "retries": 10,
        "spawns": [\{"job": "resync", "count": 0.01}, \{"job": "push", "count": 0.4}]},
      \{"name": "resync", "pool": "sync", "work_seconds": 0.6, "timeout_seconds": 100,
        "retries": 5, "spawns": [\{"job": "update", "count": 2}]},
      \{"name": "push", "pool": "sync", "work_seconds": 0.4}
    ]}
    """)
}

// Systems whose storms come and go as traffic rises, each with a level at which one lasts.
pub fn fickle() -> List<(System, F64)> {
  [(158, 0.0229), (194, 0.348), (13443, 2.81), (14459, 0.374), (17882, 0.112), (129900, 0.11)].map(
    ((seed, traffic)) => (generators.tangled(u32(seed)), traffic)
  )
}

// A storm in p2 floods p1, whose retries feed it. But the more p2 is swamped, the less it sends to
// p1, so the two rock back and forth, and long steps rock them right out of the storm.
pub fn seesaw() -> System {
  description.parse("""
    \{"pools": [\{"name": "p0", "workers": 20}, \{"name": "p1", "workers": 12},
      \{"name": "p2", "workers": 12}], "jobs": [
      \{"name": "j0", "pool": "p0", "work_seconds": 0.8, "per_second": 0.06,
        "spawns": [\{"job": "j4"}, \{"job": "j1", "count": 1.5}]},
      \{"name": "j1", "pool": "p1", "work_seconds": 0.1, "retries": 5, "timeout_seconds": 3,
        "spawns": [\{"job": "j2", "count": 2.1}]},
      \{"name": "j2", "pool": "p2", "work_seconds": 0.7, "retries": 20, "timeout_seconds": 70,
        "spawns": [\{"job": "j5", "count": 1.7}]},
      \{"name": "j3", "pool": "p0", "work_seconds": 0.2,
        "spawns": [\{"job": "j0", "count": 0.12}]},
      \{"name": "j4", "pool": "p1", "work_seconds": 4.4,
        "spawns": [\{"job": "j3", "count": 0.12}]},
      \{"name": "j5", "pool": "p2", "work_seconds": 0.12, "retries": 20, "timeout_seconds": 1,
        "retry_budget_percent": 100,
        "spawns": [\{"job": "j3", "count": 0.013}, \{"job": "j4", "count": 0.086}]}
    ]}
    """)
}

// A fetch leads to a parse, and half of the parses to another fetch. In a storm, parsers run flat
// out, so with n of them the fetchers need more than 4 * (2 + n) workers to clear it.
pub fn crawler() -> System {
  fetch = Job { ..job(2.0, 30.0, 3), name: "fetch", spawns: [Spawn { job: 1, count: 1.0 }] }
  parse = Job {
    ..job(0.0, none, 0),
    name: "parse",
    pool: 1,
    work_seconds: 0.5,
    spawns: [Spawn { job: 0, count: 0.5 }],
  }

  System { pools: [pool("fetchers", 10), pool("parsers", 4)], jobs: [fetch, parse] }
}

// In a backlog, each page that runs adds a quarter of a page with four attempts, which is just
// enough to replace it. Nothing links the two pools.
pub fn endless_crawl(workers: Int) -> System {
  page = Job {
    ..job(0.001, 30.0, 3),
    name: "page",
    work_seconds: 0.01,
    spawns: [Spawn { job: 0, count: 0.25 }],
  }

  order = Job { ..job(6.0, none, 0), name: "order", pool: 1 }
  System { pools: [pool("crawl", workers), pool("web", 10)], jobs: [page, order] }
}

// The pages replace themselves in a backlog too, and their parses' retries come back to crowd them
// out. With a couple of thousand parsers, those retries keep starting and stopping.
pub fn crowded_crawl(parsers: Int) -> System {
  spawns: List<Spawn> = [
    Spawn { job: 0, count: 0.5 },
    Spawn { job: 1, count: 1.0 },
    Spawn { job: 2, count: 3.0 },
  ]

  in_parse = Job { ..job(0.0, none, 0), pool: 1, work_seconds: 0.07 }
  System {
    pools: [pool("crawl", 362_500), pool("parse", parsers)],
    jobs: [
      Job { ..job(0.016, 1000.0, 1), work_seconds: 2.0, spawns },
      Job { ..in_parse, timeout_seconds: 0.5, retries: 3, spawns: [Spawn { job: 3, count: 7.0 }] },
      in_parse,
      job(0.0, 3.0, 3),
    ],
  }
}
