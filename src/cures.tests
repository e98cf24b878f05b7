// These tests judge the choice of suggestions by the reports that it leads to.
import ./figures
import ./model { Job }
import ./report
import ./testing/builders { job, one_pool }
import ./testing/generators
import ./testing/measures
import ./testing/samples

// --- Which kinds of change are offered ---

test "a safe system with no gap gets no suggestions" {
  expect not report.write(one_pool(8, [job(2.0, 10.0, 0)]), 1.0).contains("Retry limits")
}

test "both kinds of setting are changed when neither is enough" {
  expect report.write(samples.needs_both(), 1.0).contains("""
    Retry limits that close the gap
      None were found within your bounds.

    Retry limits that make 1x safe
      None were found within your bounds.

    Worker counts that make 1x safe
      None were found within your bounds.

    Retry limits and worker counts that make 1x safe together
      setting       now  suggested
      job retries     9          3
      main workers    4          9
      Then collapse begins at 4.34x, and recovery below 1.124x.

    """)
}

test "a budget is only offered to an unsafe system that has failures or a budget" {
  plain_job = job(4.0, 20.0, 3)
  expect not report.write(one_pool(8, [plain_job]), 1.0).contains("budget")

  system = one_pool(8, [
    plain_job,
    each(
      Job { ..job(0.0, none, 0), fail_percent: 0.1 },
      Job { ..job(0.0, none, 0), retry_budget_percent: 5 },
    ),
  ])

  expect report.write(system, 1.0).contains("Retry budget that makes 1x safe")
  expect not report.write(system, 0.4).contains("budget")
}

// --- When limits are left out ---

// The sections of a report that are about making a level safe.
fn safety_sections(printed: Str) -> List<Text> {
  printed.split_text("\n\n")
    .filter(section => section.lines()[0].contains("x safe"))
    .map(section => Text(section))
}

fn suggests_any(sections: [Text]) -> Bool {
  sections.any(section => section.contains("suggested\n"))
}

test "if limits rule out every cure, those without limits are given instead" (
  seed: u32,
  level: u8,
) {
  system = builders.capped(generators.limited(seed))
  traffic = measures.collapse_of(system) * (1.2 - F64(level) / 300.0)
  sections = safety_sections(report.write(system, traffic))
  unlimited = safety_sections(report.write(builders.unlimited(system), traffic))
  if suggests_any(unlimited) { expect suggests_any(sections) }
  if not sections.any(section => section.contains("apart from")) { return }

  at = figures.traffic(traffic)
  expect suggests_any(unlimited)
  expect sections[0]
    == "No change was found that makes {at} safe and keeps every job within its limit."
  expect sections[1..] == unlimited.map(section => {
    title = section.lines()[0]
    "{title}, apart from jobs given up{section.trim_prefix(title)}"
  })
}

test "limits are only set aside if that finds a cure, and keeping them finds none" {
  expect report.write(builders.side_by_side([samples.needs_both(), samples.lossy_part()]), 1.0)
    .contains("worker counts that make 1x safe together, apart from jobs given up\n  setting")

  // Only more workers keep the first to its limit, and nothing cures the second. The third is only
  // at risk because of its limit.
  flaky = Job { ..job(1.0, 1e9, 25), fail_percent: 50.0, max_given_up_percent: 0.3 }
  var shop = samples.shop(65)
  shop.jobs[0].max_given_up_percent = 0.25
  shop.jobs[1].timeout_seconds = none
  system = each(
    one_pool(9, [flaky]),
    builders.side_by_side([builders.pinned(samples.full_at(0.5)), samples.lossy_part()]),
    builders.side_by_side([shop, samples.lossy_part()]),
  )

  printed = report.write(system, 1.0)
  expect printed.contains("Retry limits that make 1x safe\n  None were found within your bounds.")
  expect not printed.contains("No change was found") and not printed.contains("apart from")
}
