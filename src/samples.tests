// Systems for the other tests to study.
import random
import ./description
import ./model { Bounds, Job, Pool, Spawn, System }

const photos_json: [u8] = embed "../examples/photos.json"

pub fn photos() -> System { description.parse(photos_json) }

pub fn pool(name: Str, workers: Int) -> Pool {
  Pool { name, workers, bounds: Bounds { low: 1, high: model.most_workers } }
}

// A job in the first pool that takes a second.
pub fn job(per_second: F64, timeout_seconds: model.Seconds?, retries: Int) -> Job {
  Job {
    name: "job",
    pool: 0,
    per_second,
    work_seconds: 1.0,
    timeout_seconds,
    retries,
    bounds: Bounds { low: 0, high: model.most_retries },
    spawns: [],
  }
}

pub fn one_pool(workers: Int, jobs: [Job]) -> System {
  System { pools: [pool("main", workers)], jobs }
}

// From 1.5x, pools a and b keep each other swamped. A backlog in one of them alone clears until
// 2.25x. So does one in all three, since c then starves the job that feeds the other two.
pub fn two_of_three() -> System {
  feeder = Job { ..job(1.0, none, 0), pool: 2, spawns: [Spawn { job: 1, count: 1.0 }] }
  first = Job { ..job(0.0, 1000.0, 3), spawns: [Spawn { job: 2, count: 1.0 }] }
  second = Job {
    ..job(0.0, 1000.0, 3),
    pool: 1,
    spawns: [Spawn { job: 3, count: 1.0 }, Spawn { job: 4, count: 1.0 }],
  }

  System {
    pools: [pool("a", 18), pool("b", 12), pool("c", 20)],
    jobs: [feeder, first, second, job(0.0, none, 0), Job { ..job(0.0, 1000.0, 3), pool: 2 }],
  }
}

// The same with one more pool. From 1x, pools a, b and c keep each other swamped, but it takes a
// backlog in all three of them and none in d.
pub fn three_of_four() -> System {
  retried = job(0.0, 1000.0, 3)
  System {
    pools: [pool("a", 40), pool("b", 12), pool("c", 36), pool("d", 50)],
    jobs: [
      Job { ..job(1.0, none, 0), pool: 3, spawns: [Spawn { job: 1, count: 1.0 }] },
      Job { ..retried, spawns: [Spawn { job: 2, count: 1.0 }] },
      Job { ..retried, pool: 1, spawns: [Spawn { job: 3, count: 1.0 }] },
      Job {
        ..retried,
        pool: 2,
        spawns: [Spawn { job: 4, count: 1.0 }, Spawn { job: 5, count: 1.0 }],
      },
      job(0.0, none, 0),
      Job { ..retried, pool: 3 },
    ],
  }
}

// Pool b's storm lasts from 0.83x to just over 1x, where it begins to tip pool a over. Then pool
// a's storm starves it, and that one doesn't last by itself until a little higher.
pub fn relay() -> System {
  System {
    pools: [pool("a", 525), pool("b", 795)],
    jobs: [
      Job {
        ..job(4.8, none, 0),
        work_seconds: 0.029,
        spawns: [Spawn { job: 1, count: 7.1 }, Spawn { job: 2, count: 0.39 }],
      },
      Job {
        ..job(0.0, 0.27, 3),
        pool: 1,
        work_seconds: 0.027,
        spawns: [Spawn { job: 3, count: 0.33 }, Spawn { job: 4, count: 7.4 }],
      },
      Job { ..job(0.0, 6.1, 25), work_seconds: 1.9, spawns: [Spawn { job: 3, count: 0.24 }] },
      Job { ..job(3.1, 3.6, 25), pool: 1, work_seconds: 0.76 },
      Job { ..job(0.49, 230.0, 2), work_seconds: 0.57 },
    ],
  }
}

// Updates and resyncs keep each other swamped from 0.37x. At 1x, exports crowd them out, and the
// exports' own storm doesn't last until a little higher.
pub fn dips() -> System {
  description.parse("""
    \{"pools": [\{"name": "sync", "workers": 20}, \{"name": "main", "workers": 14}], "jobs": [
      \{"name": "export", "pool": "main", "per_second": 1, "work_seconds": 2,
        "timeout_seconds": 500, "retries": 5},
      \{"name": "import", "pool": "main", "per_second": 0.06, "work_seconds": 4,
        "spawns": [\{"job": "update", "count": 0.3}]},
      \{"name": "update", "pool": "main", "work_seconds": 0.07, "timeout_seconds": 20,
        "retries": 10,
        "spawns": [\{"job": "resync", "count": 0.01}, \{"job": "push", "count": 0.4}]},
      \{"name": "resync", "pool": "sync", "work_seconds": 0.6, "timeout_seconds": 100,
        "retries": 5, "spawns": [\{"job": "update", "count": 2}]},
      \{"name": "push", "pool": "sync", "work_seconds": 0.4}
    ]}
    """)
}

// A storm in p2 floods p1, whose retries feed it. But the more p2 is swamped, the less it sends to
// p1, so the two rock back and forth, and long steps rock them right out of the storm.
pub fn seesaw() -> System {
  description.parse("""
    \{"pools": [\{"name": "p0", "workers": 20}, \{"name": "p1", "workers": 12},
      \{"name": "p2", "workers": 12}], "jobs": [
      \{"name": "j0", "pool": "p0", "work_seconds": 0.8, "per_second": 0.06,
        "spawns": [\{"job": "j4"}, \{"job": "j1", "count": 1.5}]},
      \{"name": "j1", "pool": "p1", "work_seconds": 0.1, "retries": 5, "timeout_seconds": 3,
        "spawns": [\{"job": "j2", "count": 2.1}]},
      \{"name": "j2", "pool": "p2", "work_seconds": 0.7, "retries": 20, "timeout_seconds": 70,
        "spawns": [\{"job": "j5", "count": 1.7}]},
      \{"name": "j3", "pool": "p0", "work_seconds": 0.2,
        "spawns": [\{"job": "j0", "count": 0.12}]},
      \{"name": "j4", "pool": "p1", "work_seconds": 4.4,
        "spawns": [\{"job": "j3", "count": 0.12}]},
      \{"name": "j5", "pool": "p2", "work_seconds": 0.12, "retries": 20, "timeout_seconds": 1,
        "retry_budget_percent": 100,
        "spawns": [\{"job": "j3", "count": 0.013}, \{"job": "j4", "count": 0.086}]}
    ]}
    """)
}

// One description of several systems that have nothing to do with each other.
pub fn side_by_side(parts: [System]) -> System {
  var whole = System { pools: [], jobs: [] }
  for part in parts {
    var jobs = copy part.jobs
    for edit each in jobs {
      each.pool += whole.pools.size
      for edit spawn in each.spawns { spawn.job += whole.jobs.size }
    }

    whole.pools.extend(part.pools)
    whole.jobs.append(jobs)
  }

  whole
}

// The same, except that each part's first job now and then spawns the next part's last but one.
// That links all of the pools, and hardly changes their loads.
pub fn linked(parts: [System]) -> System {
  var whole = side_by_side(parts), first = 0
  for position in 1..parts.size {
    next = first + parts[position - 1].jobs.size
    whole.jobs[first].spawns.push(Spawn { job: next + parts[position].jobs.size - 2, count: 0.001 })
    first = next
  }

  whole
}

// Three copies of `three_of_four`, with the copy's number in each name.
pub fn three_copies() -> List<System> {
  List.filled_by(3, position => {
    var part = three_of_four()
    for edit each in part.pools { each.name += "{position + 1}" }
    for at, name in ["feed", "first", "second", "third", "log", "audit"] {
      part.jobs[at].name = "{name}{position + 1}"
    }

    part
  })
}

// The system with bounds that allow no more workers and no fewer retries.
pub fn pinned(take system: System) -> System {
  for edit each in system.pools { each.bounds.high = each.workers }
  for edit each in system.jobs { each.bounds.low = each.retries }
  system
}

// A job that fails one time in twenty, and whose storm a budget of 41% holds just short of
// overload.
pub fn checkout(retry_budget_percent: model.BudgetPercent?) -> System {
  charge = Job {
    ..job(7.73, 6.0, 3),
    name: "charge",
    work_seconds: 0.9,
    fail_percent: 5.0,
    retry_budget_percent,
  }

  System { pools: [pool("web", 10)], jobs: [charge] }
}

// A job that isn't retried, so it has no storm, but more of it times out as its pool fills.
pub fn render(max_given_up_percent: model.GivenUpPercent) -> System {
  System {
    pools: [pool("web", 10)],
    jobs: [Job { ..job(4.3, 6.0, 0), name: "render", max_given_up_percent }],
  }
}

// With a budget of 65%, a storm of charges holds the pool just short of overload at 1x. They wait
// nearly 10 s, which loses few of them, but most of the searches.
pub fn shop(retry_budget_percent: model.BudgetPercent) -> System {
  charge = Job { ..job(12.0, 10.0, 5), name: "charge", retry_budget_percent }
  search = Job { ..job(1.0, 5.0, 0), name: "search", work_seconds: 0.1 }
  System { pools: [pool("web", 20)], jobs: [charge, search] }
}

// Pool b is throttled by the waits behind its long job from 0.58x. Near 1x, pool a's retries flood
// it with short jobs, which make its waits shorter, so it's healthy again until pool a fills at
// 1.1x.
pub fn diluted() -> System {
  in_b = Job { ..job(0.0, none, 0), pool: 1, work_seconds: 0.1 }
  System {
    pools: [pool("a", 1), pool("b", 1)],
    jobs: [
      job(0.88, none, 0),
      Job { ..job(0.00088, 1.0, 25), spawns: [Spawn { job: 2, count: 200.0 }] },
      in_b,
      Job { ..in_b, per_second: 0.00044, work_seconds: 100.0 },
      Job {
        ..in_b,
        per_second: 0.00088,
        timeout_seconds: 80.0,
        fail_percent: 20.0,
        retries: 3,
        retry_budget_percent: 10,
      },
    ],
  }
}

// The same, but the longer this timeout is, the narrower the range in which pool b is throttled.
// It's around 0.81x, and from about 88.8 s it fits between the levels that are searched.
pub fn barely_diluted(timeout_seconds: model.Seconds) -> System {
  var system = diluted()
  system.jobs[4].timeout_seconds = timeout_seconds
  system
}

// A pool with no timeouts, which is full at this traffic.
pub fn full_at(traffic: F64) -> System { one_pool(1, [job(1.0 / traffic, none, 0)]) }

// A fetch leads to a parse, and half of the parses to another fetch. In a storm, parsers run flat
// out, so with n of them the fetchers need more than 4 * (2 + n) workers to clear it.
pub fn crawler() -> System {
  fetch = Job { ..job(2.0, 30.0, 3), name: "fetch", spawns: [Spawn { job: 1, count: 1.0 }] }
  parse = Job {
    ..job(0.0, none, 0),
    name: "parse",
    pool: 1,
    work_seconds: 0.5,
    spawns: [Spawn { job: 0, count: 0.5 }],
  }

  System { pools: [pool("fetchers", 10), pool("parsers", 4)], jobs: [fetch, parse] }
}

// In a backlog, each page that runs adds a quarter of a page with four attempts, which is just
// enough to replace it. Nothing links the two pools.
pub fn endless_crawl(workers: Int) -> System {
  page = Job {
    ..job(0.001, 30.0, 3),
    name: "page",
    work_seconds: 0.01,
    spawns: [Spawn { job: 0, count: 0.25 }],
  }

  order = Job { ..job(6.0, none, 0), name: "order", pool: 1 }
  System { pools: [pool("crawl", workers), pool("web", 10)], jobs: [page, order] }
}

// The pages replace themselves in a backlog too, and their parses' retries come back to crowd them
// out. With a couple of thousand parsers, those retries keep starting and stopping.
pub fn crowded_crawl(parsers: Int) -> System {
  spawns: List<Spawn> = [
    Spawn { job: 0, count: 0.5 },
    Spawn { job: 1, count: 1.0 },
    Spawn { job: 2, count: 3.0 },
  ]

  in_parse = Job { ..job(0.0, none, 0), pool: 1, work_seconds: 0.07 }
  System {
    pools: [pool("crawl", 362_500), pool("parse", parsers)],
    jobs: [
      Job { ..job(0.016, 1000.0, 1), work_seconds: 2.0, spawns },
      Job { ..in_parse, timeout_seconds: 0.5, retries: 3, spawns: [Spawn { job: 3, count: 7.0 }] },
      in_parse,
      job(0.0, 3.0, 3),
    ],
  }
}

// Up to three pools and five jobs, with spawns in any direction and bounds that may exclude the
// present values.
pub fn generated(seed: u32) -> System {
  var rng = random.new(u64(seed))
  pool_count = rng.between(1, 3)
  job_count = rng.between(1, 5)

  var pools = List<Pool>(), jobs = List<Job>()
  for position in 0..pool_count {
    low = rng.between(1, 6)
    bounds = Bounds { low, high: low + rng.below(80) }
    pools.push(Pool { name: "p{position}", workers: rng.between(1, 30), bounds })
  }

  for position in 0..job_count {
    var spawns = List<Spawn>()
    for child in 0..job_count {
      most = if child > position { 3.0 } else { 0.2 }
      if rng.chance(0.25) {
        spawns.push(Spawn { job: child, count: most * (0.01 + rng.float()) })
      }
    }

    work_seconds = (rng.float() * 4.0 - 3.0).exp()
    timeout_seconds = work_seconds * (rng.float() * 5.0).exp()
    low = rng.below(3) / 2
    jobs.push(Job {
      name: "j{position}",
      pool: rng.below(pool_count),
      per_second: if position == 0 or rng.chance(0.5) { 0.01 + rng.float() * 4.0 } else { 0.0 },
      work_seconds,
      timeout_seconds: if rng.chance(0.85) { timeout_seconds } else { none },
      retries: rng.below(6),
      bounds: Bounds { low, high: low + rng.below(6) },
      spawns,
    })
  }

  System { pools, jobs }
}

// A number between the two, with each order of magnitude as likely.
fn spread(edit rng: random.Rng, low: F64, high: F64) -> F64 { low * (high / low).pow(rng.float()) }

// Two to four pools whose jobs spawn each other heavily, so that one pool's storm often feeds or
// starves another's.
pub fn tangled(seed: u32) -> System {
  var rng = random.new(u64(seed))
  pool_count = rng.between(2, 4)
  job_count = rng.between(pool_count, 8)

  var pools = List<Pool>(), jobs = List<Job>()
  for position in 0..pool_count { pools.push(pool("p{position}", rng.between(1, 30))) }

  for position in 0..job_count {
    var spawns = List<Spawn>()
    for child in 0..job_count {
      if child > position and rng.chance(0.35) {
        spawns.push(Spawn { job: child, count: spread(edit rng, 0.2, 8.0) })
      } else if rng.chance(0.05) {
        spawns.push(Spawn { job: child, count: spread(edit rng, 0.005, 0.3) })
      }
    }

    work_seconds = spread(edit rng, 0.05, 5.0)
    timeout_seconds = work_seconds * spread(edit rng, 3.0, 300.0)
    jobs.push(Job {
      name: "j{position}",
      pool: rng.below(pool_count),
      per_second: if position == 0 or rng.chance(0.4) { spread(edit rng, 0.02, 3.0) } else { 0.0 },
      work_seconds,
      timeout_seconds: if rng.chance(0.75) { timeout_seconds } else { none },
      retries: [0, 1, 2, 3, 5, 10, 25][rng.below(7)],
      bounds: Bounds { low: 0, high: model.most_retries },
      spawns,
    })
  }

  System { pools, jobs }
}

// Two or three pools with a job each, which spawn each other in a loop that dies out unless retries
// keep it going.
pub fn ring(seed: u32) -> System {
  var rng = random.new(u64(seed))
  size = rng.between(2, 3)

  var pools = List<Pool>(), jobs = List<Job>()
  for position in 0..size {
    bounds = Bounds { low: 1, high: 1000 }
    pools.push(Pool { name: "p{position}", workers: rng.between(1, 20), bounds })

    count = if position == 0 { spread(edit rng, 0.1, 0.8) } else { 1.0 }
    work_seconds = spread(edit rng, 0.1, 2.0)
    jobs.push(Job {
      ..job(if position == 0 { spread(edit rng, 0.1, 5.0) } else { 0.0 }, none, 0),
      name: "j{position}",
      pool: position,
      work_seconds,
      timeout_seconds: work_seconds * spread(edit rng, 10.0, 300.0),
      retries: [0, 0, 1, 3, 5][rng.below(5)],
      spawns: [Spawn { job: (position + 1) % size, count }],
    })
  }

  System { pools, jobs }
}

// A loop of one to three jobs that exactly replaces itself while the first pool has a backlog, at
// any scale. The loop may pass through a pool that always has room, and may feed other jobs.
pub fn self_fed(seed: u32) -> System {
  var rng = random.new(u64(seed))
  size = rng.between(1, 3)
  attempts = [2, 4, 5, 10][rng.below(4)]
  work_seconds = spread(edit rng, 0.001, 10.0)

  var first = Job {
    ..job(spread(edit rng, 1e-6, 1.0), 100.0 * work_seconds, attempts - 1),
    work_seconds,
  }

  if rng.chance(0.3) {
    first.retries = 25
    first.retry_budget_percent = 100 * (attempts - 1)
  }

  var count = 1.0 / F64(attempts)
  if rng.chance(0.3) {
    first.fail_percent = 20.0
    count *= 1.25
  }

  var jobs: List<Job> = [first]
  for position in 1..size {
    jobs[position - 1].spawns.push(Spawn { job: position, count: 2.0 })
    count /= 2.0
    jobs.push(Job { ..job(0.0, none, 0), pool: rng.below(2), work_seconds: work_seconds / 100.0 })
  }

  jobs[size - 1].spawns.push(Spawn { job: 0, count })
  for _ in 0..rng.below(3) {
    jobs[rng.below(size)].spawns.push(Spawn { job: jobs.size, count: spread(edit rng, 0.1, 3.0) })
    jobs.push(Job { ..job(0.0, 30.0, rng.below(4)), pool: 2 * rng.below(2), work_seconds })
  }

  workers = spread(edit rng, 1.0, 1e6).to_int_clamped(1, model.most_workers)
  pools: List<Pool> = [
    pool("a", workers),
    pool("b", model.most_workers),
    pool("c", rng.between(1, 100)),
  ]
  System { pools, jobs }
}

// A generated or tangled system in which most jobs fail now and then, and half have a budget.
pub fn flaky(seed: u32) -> System {
  var rng = random.new(u64(seed) + (1 << 32))
  var system = if rng.chance(0.5) { tangled(seed) } else { generated(seed) }
  for edit each in system.jobs {
    if rng.chance(0.6) { each.fail_percent = spread(edit rng, 0.1, 98.0) }
    if rng.chance(0.5) {
      each.retry_budget_percent = rng.between(1, [10, 100, 1000][rng.below(3)])
    }
  }

  system
}

// A generated or flaky system in which half of the jobs have a limit on their share given up.
pub fn limited(seed: u32) -> System {
  var rng = random.new(u64(seed) + (2 << 32))
  var system = if rng.chance(0.5) { flaky(seed) } else { generated(seed) }
  for edit each in system.jobs {
    if rng.chance(0.5) { each.max_given_up_percent = spread(edit rng, 0.01, 99.0) }
  }

  system
}

// The same system with each time, rate and count changed by up to this factor.
pub fn jittered(take system: System, factor: F64, seed: u32) -> System {
  var rng = random.new(u64(seed))
  for edit each in system.jobs {
    each.per_second *= spread(edit rng, 1.0 / factor, factor)
    each.work_seconds *= spread(edit rng, 1.0 / factor, factor)
    if each.timeout_seconds is some(seconds) {
      each.timeout_seconds = seconds * spread(edit rng, 1.0 / factor, factor)
    }

    for edit spawn in each.spawns { spawn.count *= spread(edit rng, 1.0 / factor, factor) }
  }

  system
}

// One pool, where the first job's retries can keep the others waiting, and lose few of its own.
pub fn bystanders(seed: u32) -> System {
  var rng = random.new(u64(seed))
  timeout_seconds = spread(edit rng, 4.0, 12.0)
  var jobs: List<Job> = [
    Job {
      ..job(1.0, timeout_seconds, rng.between(6, 25)),
      retry_budget_percent: rng.between(20, 100),
    },
  ]

  for position in 1..rng.between(2, 4) {
    jobs.push(Job {
      ..job(spread(edit rng, 0.02, 1.0), timeout_seconds * spread(edit rng, 0.3, 10.0), 0),
      name: "j{position}",
      work_seconds: spread(edit rng, 0.05, 0.5),
      max_given_up_percent: if rng.chance(0.5) { spread(edit rng, 0.01, 1.0) } else { none },
    })
  }

  one_pool(rng.between(5, 30), jobs)
}

// The system as the command reads it.
pub fn described(system: System) -> Text {
  pools = system.pools.map(each => object([
    ("name", "\"{each.name}\""),
    ("workers", "{each.workers}"),
    ("min_workers", "{each.bounds.low}"),
    ("max_workers", "{each.bounds.high}"),
  ]))

  jobs = system.jobs.map(each => described_job(system, each))
  object([("pools", "[{pools.join(", ")}]"), ("jobs", "[{jobs.join(", ")}]")])
}

fn described_job(system: System, kind: Job) -> Text {
  spawns = kind.spawns.map(spawn => {
    object([("job", "\"{system.jobs[spawn.job].name}\""), ("count", "{spawn.count}")])
  })

  var fields: List<(Text, Text)> = [
    ("name", "\"{kind.name}\""),
    ("pool", "\"{system.pools[kind.pool].name}\""),
    ("per_second", "{kind.per_second}"),
    ("work_seconds", "{kind.work_seconds}"),
    ("retries", "{kind.retries}"),
    ("min_retries", "{kind.bounds.low}"),
    ("max_retries", "{kind.bounds.high}"),
    ("spawns", "[{spawns.join(", ")}]"),
  ]

  if kind.timeout_seconds is some(seconds) { fields.push(("timeout_seconds", "{seconds}")) }
  if kind.fail_percent > 0.0 { fields.push(("fail_percent", "{kind.fail_percent}")) }
  if kind.retry_budget_percent is some(percent) {
    fields.push(("retry_budget_percent", "{percent}"))
  }

  if kind.max_given_up_percent is some(percent) {
    fields.push(("max_given_up_percent", "{percent}"))
  }

  object(fields)
}

fn object(fields: [(Text, Text)]) -> Text {
  "\{{fields.map(((name, value)) => "\"{name}\": {value}").join(", ")}}"
}
