// Reads a printed report as a user would, and calls none of the program's code.

// What a report's first lines say. Each level is as it's printed, such as "1.5x".
pub type Headline =
  | never_healthy
  | no_recovery(collapse: Text)
  | no_gap(both: Text)
  | gap(recovery: Text, collapse: Text)

pub fn headline(printed: Str) -> Headline {
  lines = printed.lines()
  ["Collapse", "begins", "at", collapse, ..] = lines[0].words().list() else return :never_healthy
  match lines[1].words().list() {
    ["Recovery", "begins", "below", recovery, ..] =>
      :gap(recovery.strip_suffix(".") else panic("the level ends its sentence"), collapse)
    ["Recovery", "begins", "at", "the", "same", ..] => :no_gap(collapse)
    else => :no_recovery(collapse)
  }
}

// The level under which the report says that the system recovers, if it gives one.
pub fn Headline.recovery(self) -> F64? {
  match self {
    :never_healthy | :no_recovery(_) => none
    :no_gap(level) | :gap(level, _) => level.trim_suffix("x").to_float()
  }
}

pub data JobRow { name: Text, is_running: Bool, given_up: Text }

// The table of jobs in the report's healthy state, if it has one.
pub fn healthy_jobs(printed: Str) -> List<JobRow>? {
  sections = printed.split_text("\n\n").list()
  healthy = try sections.find_where(section => section.starts_with("Healthy state"))
  sections[healthy + 1].lines()[1..].map(line => {
    [name, attempts, _, given_up] = line.words().list() else panic("a job's row has four cells")
    JobRow { name, is_running: attempts != "0", given_up }
  })
}
