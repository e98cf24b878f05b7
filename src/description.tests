import ./testing/generators
import ./testing/writing

const photos: [u8] = embed "../examples/photos.json"

// Returns what's said about the example after one piece of it is replaced.
fn complaint(piece: Str, replacement: Str) -> Text {
  _ = parse(photos.replace(piece, replacement)) catch e { return e.message }
  "accepted"
}

test "names become positions, and missing fields take their defaults" {
  system = parse(photos)
  expect system.pools[1] == Pool { name: "mail", workers: 4, bounds: Bounds { low: 1, high: 16 } }
  expect system.jobs[0].spawns == [Spawn { job: 1, count: 4.0 }, Spawn { job: 2, count: 0.5 }]
  expect system.jobs[3] == Job {
    name: "digest",
    pool: 1,
    per_second: 0.2,
    work_seconds: 2.0,
    timeout_seconds: none,
    retries: 0,
    bounds: Bounds { low: 0, high: 1_000_000 },
    spawns: [],
  }
}

test "bounds are read as given" {
  source = photos
    .replace(`"workers": 4`, `"workers": 4, "min_workers": 2`)
    .replace(`"retries": 5`, `"retries": 5, "min_retries": 1, "max_retries": 3`)
  expect parse(source).pools[1].bounds == Bounds { low: 2, high: 16 }
  expect parse(source).jobs[2].bounds == Bounds { low: 1, high: 3 }
}

test "every field of a generated system is read as it was written" (seed: u32) {
  system = each(generators.generated(seed), generators.flaky(seed), generators.limited(seed))
  expect parse(writing.described(system)) == system
}

test "names must be unique, printable and known" {
  expect complaint(`"name": "mail"`, `"name": "media"`) == `two pools are named "media"`
  expect complaint(`"digest"`, `"upload"`) == `two jobs are named "upload"`
  expect complaint(`"name": "mail"`, `"name": "post"`)
    == `job "notify" runs in "mail", which isn't a pool`
  expect complaint(`"job": "notify"`, `"job": "tell"`)
    == `job "upload" spawns "tell", which isn't a job`
  expect complaint("digest", " ") == `line 20: "jobs[3].name": can't be blank`
  expect complaint("digest", each(`a\nb`, `\u001b[2J`))
    == `line 20: "jobs[3].name": can't hold control characters`
}

test "numbers must be in range, and counts whole" {
  expect complaint(`"workers": 4`, `"workers": 0`)
    == `line 4: "pools[1].workers": must be 1 to 1000000`
  expect complaint(`"retries": 5`, `"retries": 1.5`)
    == `line 18: "jobs[2].retries": must be a whole number`
  expect complaint("0.4", each("0", "-1", "1e10", `"NaN"`))
    == `line 18: "jobs[2].work_seconds": must be 0.000001 to 1000000000`
  expect complaint("0.2", each("-1", "1e-300", `"Infinity"`))
    == `line 20: "jobs[3].per_second": must be 0, or 0.000000001 to 1000000000`
}

test "fail_percent is 0 to 99, and may be a fraction" {
  field = `"retries": 5, "fail_percent": `
  expect complaint(`"retries": 5`, field + each("0", "0.001", "12.5", "99")) == "accepted"
  expect complaint(`"retries": 5`, field + each("-1", "99.01", "100", `"NaN"`))
    == `line 18: "jobs[2].fail_percent": must be 0 to 99`
  expect complaint(`"retries": 5`, field + each("null", `"5"`, "true", "1e999"))
    .contains("fail_percent")
}

test "retry_budget_percent is a whole number from 1 to 1000" {
  field = `"retries": 5, "retry_budget_percent": `
  expect complaint(`"retries": 5`, field + each("1", "1000")) == "accepted"
  expect complaint(`"retries": 5`, field + each("0", "-1", "1001"))
    == `line 18: "jobs[2].retry_budget_percent": must be 1 to 1000`
  expect complaint(`"retries": 5`, field + each("12.5", `"5"`, "true", "[]", "null"))
    .contains("retry_budget_percent")
}

test "max_given_up_percent is 0.01 to 99.9, and may be a fraction" {
  field = `"retries": 5, "max_given_up_percent": `
  expect complaint(`"retries": 5`, field + each("0.01", "2", "12.345", "99.9")) == "accepted"
  expect complaint(`"retries": 5`, field + each("0", "-1", "0.0099", "99.91", "100", `"NaN"`))
    == `line 18: "jobs[2].max_given_up_percent": must be 0.01 to 99.9`
  expect complaint(`"retries": 5`, field + each("null", `"5"`, "true", "[]", "1e999"))
    .contains("max_given_up_percent")
}

test "bounds must leave some value" {
  expect complaint(`"workers": 4`, `"workers": 4, "min_workers": 17`)
    == `line 4: "pools[1]": min_workers is above max_workers`
  expect complaint(`"retries": 5`, `"min_retries": 3, "max_retries": 2`)
    == `line 16: "jobs[2]": min_retries is above max_retries`
}

test "a misspelled field isn't ignored" {
  expect complaint(`"retries": 5`, `"retrys": 5`)
    == `"jobs[2]": line 18: the name at column 51 isn't allowed here`
}

test "a syntax error or a missing field says where it is" {
  expect complaint(`"retries": 5`, `"retries" 5`)
    == "must be JSON, but has a syntax error at line 18, column 61"
  expect complaint(`"workers": 4,`, "") == `line 4: "pools[1].workers": is needed`
}

test "a system needs some traffic" {
  expect parse(`{"pools": [], "jobs": []}`) fails Mistake {
    message: "there's no traffic: give at least one job a per_second above 0",
  }
}

test "a damaged description is refused, or refers only to what exists" (at: u16, byte: u8?) {
  var source = copy photos
  index = Int(at) % source.size
  if byte is some(changed) { source[index] = changed } else { source.truncate(index) }
  system = parse(source) catch _ { return }
  for job in system.jobs {
    expect job.pool < system.pools.size
    expect job.spawns.all(spawn => spawn.job < system.jobs.size)
  }
}
