// These tests run the real main on a simulated machine.
import tasks
import server/scenarios { CommandResult, run_command, start_command }

const part_time: Str = embed "../examples/part-time.json"
const part_time_report: Str = embed "../examples/part-time.txt"
const penalties: Str = embed "../examples/penalties.json"
const penalties_report: Str = embed "../examples/penalties.txt"
const sooner: Str = embed "../examples/sooner.json"

fn with_tool(scene: fn()) {
  scenarios.run(main, autostart: false, files: [("case.json", part_time)], scene)
}

test "a case is read from a file or from standard input" with scenarios {
  with_tool(() => {
    expect run_command("case.json") == CommandResult { stdout: part_time_report }
    expect run_command("", input: part_time) == CommandResult { stdout: part_time_report }
    expect run_command("-", input: part_time) == CommandResult { stdout: part_time_report }
  })
}

test "severance and penalties are explained" with scenarios {
  with_tool(() => {
    expect run_command("", input: penalties) == CommandResult { stdout: penalties_report }
  })
}

test "--json prints the statement as JSON" with scenarios {
  with_tool(() => {
    statement = json.parse(run_command("--json case.json").stdout)
    expect statement.at("weeks").item(3).at("paid").float() == 279.0
  })
}

test "a missing file exits with 2" with scenarios {
  with_tool(() => {
    expect run_command("x")
      == CommandResult { exit_code: 2, stderr: "benefit-weeks: \"x\": no such file or folder\n" }
  })
}

fn expect_refusal(case: Str, message: Str) {
  expect run_command("", input: case)
    == CommandResult { exit_code: 1, stderr: "benefit-weeks: {message}\n" }
}

test "a mistake in the case exits with 1, and says where it is" with scenarios {
  with_tool(() => {
    expect_refusal(part_time.replace("170.25", "-1"), `earnings[1].amount: must be at least 0`)
    expect_refusal(
      part_time.replace("170.25", "170.255"),
      `earnings[1].amount: must have at most 2 digits after the point`,
    )
    expect_refusal(
      part_time.replace(`"disregard"`, `"disregrad"`),
      `rules.reductions.disregrad: line 6: disregrad isn't allowed here. Did you mean disregard?`,
    )
    expect_refusal(
      part_time.replace(`"weekly_benefit": 400`, `"weekly_benefit": 0`),
      `award.weekly_benefit: must be more than 0`,
    )
    expect_refusal(
      penalties.replace(`{ "weeks": 3 }`, `{}`),
      `rules.penalties.false_statement: needs weeks, earn or earn_times_benefit, unless it's until_lifted`,
    )
    expect_refusal(
      penalties.replace(`, "ends_with": "either"`, ""),
      `rules.penalties.refused_job: needs ends_with if it has both weeks and earnings, and not otherwise`,
    )
    expect_refusal(
      penalties.replace("diner", `\u001b[2J`),
      `decisions[0].id: must be printable, and can't be blank`,
    )
    expect_refusal(
      part_time.replace("2026-01-17", "2026-01-10"),
      "the week ending 2026-01-10 is claimed twice",
    )
  })
}

test "until_lifted is read alone, and refused with any other way to end" with scenarios {
  other = each(`"weeks": 2`, `"earn": 1`, `"earn_times_benefit": 1`, `"ends_with": "both"`)
  case =
    penalties.replace(`"weeks": 4, "earn": 1000, "ends_with": "either"`, `"until_lifted": true`)
  with_tool(() => {
    expect run_command("", input: case).stdout
      .contains(`"warehouse" (refused_job, from 2026-02-17) lasts until it's lifted.`)
    expect_refusal(
      case.replace(`"until_lifted"`, "{other}, \"until_lifted\""),
      "rules.penalties.refused_job: can't have until_lifted together with weeks, earnings or ends_with",
    )
  })
}

test "a damaged case is either refused or replayed" (position: u16, new_byte: u8?) {
  var source = copy penalties.bytes
  index = Int(position) % source.size
  if new_byte is some(byte) { source[index] = byte } else { source.truncate(index) }
  _ = tasks.isolated(limits: tasks.Limits { cpu: :total(30s) }, () => {
    statement = replay(read_case(source)) catch _ { return 0 }
    text_report(statement).size
  })
}

test "a reader that goes away ends the tool with 141" with scenarios {
  with_tool(() => {
    process = start_command("case.json")
    process.close_output()
    expect process.wait_for_exit(1m) == 141
  })
}

test "a ruling on \"Shop\" isn't a second penalty for the refused job \"shop\"" with scenarios {
  id = each("Shop", "shop ")
  with_tool(() => {
    expect_refusal(
      penalties.replace("warehouse", "shop").replace("diner", id),
      "the ids \"shop\" and \"{id}\" differ only in capitals or in spaces at their ends",
    )
  })
}

// The example's week 3 ends on this `as_of`, and its week 4 hasn't begun.
fn with_agency(fields: Str) -> Text {
  sooner.replace(`"claims"`, "\"agency\": \{ {fields} }, \"claims\"")
}

test "a mistake in the agency's record is refused, with its field named" with scenarios {
  not_ended = "isn't the last day of a week that has ended, counting from the award's start"
  not_covered = "isn't the last day of a week that agency.through covers"
  out_of_range = "isn't between the award's start and as_of"
  with_tool(() => {
    for date in ["2026-01-03", "2026-01-23", "2026-01-31"] {
      expect_refusal(with_agency("\"through\": \"{date}\""), "agency.through: {date} {not_ended}")
    }

    sent = `"sent": [{ "week_ending": "DATE", "amount": 1 }]`
    for (through, date) in [
      (`"through": "2026-01-24",`, "2026-01-03"),
      (`"through": "2026-01-24",`, "2026-01-16"),
      (`"through": "2026-01-17",`, "2026-01-24"),
      ("", "2026-01-24"),
    ] {
      expect_refusal(
        with_agency(through + sent.replace("DATE", date)),
        "agency.sent: the week_ending {date} {not_covered}",
      )
    }

    for date in ["2026-01-03", "2026-01-25"] {
      expect_refusal(
        with_agency(`"repaid": [{ "date": "DATE", "amount": 1 }]`.replace("DATE", date)),
        "agency.repaid: the date {date} {out_of_range}",
      )
    }
  })
}

test "an amount in the agency's record may be 0, but not negative" with scenarios {
  (fields, path) = each(
    (
      `"through": "2026-01-24", "sent": [{ "week_ending": "2026-01-24", "amount": N }]`,
      "sent[0].amount",
    ),
    (`"repaid": [{ "date": "2026-01-24", "amount": N }]`, "repaid[0].amount"),
    (`"earlier_debt": N`, "earlier_debt"),
    (`"agreement": { "per_week": N, "from": "2026-01-25" }`, "agreement.per_week"),
  )
  with_tool(() => {
    expect run_command("", input: with_agency(fields.replace("N", "0"))).exit_code == 0
    expect_refusal(with_agency(fields.replace("N", "-1")), "agency.{path}: must be at least 0")
  })
}

test "an agreement that lacks a field is refused, with that field named" with scenarios {
  with_tool(() => {
    expect_refusal(
      with_agency(`"agreement": { "per_week": 100 }`),
      "agency.agreement.from: is needed",
    )
    expect_refusal(
      with_agency(`"agreement": { "from": "2026-01-25" }`),
      "agency.agreement.per_week: is needed",
    )
  })
}

fn recovering(percent: Int) -> Text {
  part_time.replace(`"waiting_weeks"`, "\"recover_percent\": {percent}, \"waiting_weeks\"")
}

test "recover_percent is from 0 to 100, and changes nothing without a record" with scenarios {
  with_tool(() => {
    for percent in [0, 100] {
      expect run_command("", input: recovering(percent))
        == CommandResult { stdout: part_time_report }
    }

    for percent in [-1, 101] {
      expect_refusal(recovering(percent), "rules.recover_percent: must be 0 to 100")
    }
  })
}
