// These tests run the real main on a simulated machine.

import server/scenarios { CommandResult, run_command, write_file }
import ./samples { log_of, site_json }

fn with_files(scene: fn()) {
  scenarios.run(main, autostart: false, () => {
    write_file("site.json", site_json)
    write_file("first.csv", log_of(["2027-01-01,found,/,,2.4.2,,keyboard,minor,,"]))
    write_file("retest.csv", log_of(["2027-01-05,passed,/,,2.4.2,,keyboard,,,"]))
    scene()
  })
}

test "several logs are read as one, in the order of their dates" with scenarios {
  stdout = """
    1 defect on 2027-01-06: 0 open, 0 unverified, 0 waived, 1 fixed
    Of those, 0 overdue and 0 back again

    Page /: 2.4.2
      fixed
      minor, first found 2027-01-01
      keyboard: fixed 2027-01-05

    """
  with_files(() => {
    expect run_command("site.json retest.csv first.csv --on 2027-01-06") == CommandResult { stdout }
  })
}

test "the report is for today unless a day is given" with scenarios {
  with_files(() => {
    expect run_command("site.json first.csv").stdout.contains(" on {time.date(Clock.now())}: ")
  })
}

test "a mistake in a file prints no report, and exits with 1" with scenarios {
  with_files(() => {
    expect run_command("site.json retest.csv") == CommandResult {
      exit_code: 1,
      stderr: "findings: retest.csv:2: no earlier finding has this page or component, criterion "
        + "and element\n",
    }

    write_file("site.json", site_json.replace("search", "Header"))
    expect run_command("site.json first.csv") == CommandResult {
      exit_code: 1,
      stderr: "findings: site.json: the component \"Header\" is listed twice\n",
    }
  })
}

test "a file that can't be read, or a wrong command line, exits with 2" with scenarios {
  with_files(() => {
    expect run_command("site.json lost.csv")
      == CommandResult { exit_code: 2, stderr: "findings: \"lost.csv\": no such file or folder\n" }
    expect run_command("site.json").exit_code == 2
    expect run_command("site.json first.csv --on 2027-02-30").exit_code == 2
  })
}

test "--only and --page narrow the report" with scenarios {
  with_files(() => {
    command = "site.json first.csv --on 2027-01-06"
    expect run_command("{command} --only open --only back --page /").stdout.starts_with("1 defect ")
    expect run_command("{command} --only overdue").stdout.starts_with("0 defects ")
    expect run_command("{command} --page /cart").stdout.starts_with("0 defects ")
    expect run_command("{command} --page /x")
      == CommandResult { exit_code: 2, stderr: "findings: the site has no page \"/x\"\n" }
  })
}

const example_site: [u8] = embed "../example/site.json"
const example_log: [u8] = embed "../example/log.csv"

test "the README's example has a defect of each kind" with scenarios {
  with_files(() => {
    write_file("site.json", example_site)
    write_file("log.csv", example_log)
    expect run_command("site.json log.csv --on 2027-01-07").stdout.lines()[..2] == [
      "4 defects on 2027-01-07: 1 open, 1 unverified, 1 waived, 1 fixed",
      "Of those, 1 overdue and 1 back again",
    ]
  })
}
