// A release is as private as its outputs. test/release.sh and test/lists.sh try access lists.
import file_details
import server/scenarios { main_host, write_file }
import ./factory { contract_text, in_factory, set_mode, start_addup }

// Who else may get at a file or a folder. The wrapper's own group is `staff`.
table Team | id: Int {
  staff    | 0
  payroll  | 50
}

data Audience { team: Team, with_team: Bool, with_others: Bool }

fn Audience.admits(self, teams: [Team]) -> Bool {
  if teams.has(@team) { @with_team } else { @with_others }
}

// `rights` is one digit of a mode.
fn open_to(path: Path, audience: Audience, rights: Int) {
  main_host().run_function(() => file_details.chown(path, none, audience.team.id))
  digits = (if audience.with_team { 0o10 } else { 0 }) + if audience.with_others { 1 } else { 0 }
  set_mode(path, 0o700 + digits * rights)
}

fn audience_of(path: Path) -> Audience {
  main_host().run_function(() => {
    file = file_details.metadata(path, follow: false) else panic("it was released")
    Audience {
      team: Team.all.first_where(team => team.id == file.group) else panic("there are two teams"),
      with_team: file.mode & 0o40 != 0,
      with_others: file.mode & 0o4 != 0,
    }
  })
}

test "nobody can read a release who couldn't read each output" (
  outer: Audience,
  inner: Audience,
  slips: Audience,
  document: Audience,
) with scenarios {
  in_factory(contract_text + "\ndocument print/jan/*.pdf", () => {
    wrapper = start_addup("--settle 20s honest")
    scenarios.wait(10s)
    write_file("print/jan/1.pdf", "%PDF")
    open_to("print", outer, 5)
    open_to("print/jan", inner, 5)
    open_to("print/jan/1.pdf", document, 4)
    open_to("out/slips.csv", slips, 4)
    expect wrapper.wait_for_exit(1h) == 0

    released = audience_of("jan/outputs/print/jan/1.pdf")
    expect audience_of("jan/outputs/out/slips.csv") == released
    expect audience_of("jan/RECEIPT.txt") == released

    // A release is open to its team, or to the rest, just if all of those could read the outputs.
    users: List<List<Team>> = [[:staff], [:staff, :payroll], [], [:payroll]]
    could_read = users.map(teams => [outer, inner, slips, document].all(each => each.admits(teams)))
    expect released == Audience {
      team: :staff,
      with_team: could_read[0] and could_read[1],
      with_others: could_read[2] and could_read[3],
    }
  })
}
