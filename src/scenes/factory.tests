// The factory in which tests run the real main, on a simulated machine. The scripts in test/ use
// real processes.
import file_details
import io
import tasks
import server/scenarios { CommandResult, HostProcess, main_host, run_command, start_command }
import /src/main

pub const contract_text = """
  input sheets sheets/*.csv
  output slips out/slips.csv
  show sheets.name
  each slips.pay = sheets.pay
  """

// Has a printed slip for each worker too.
pub const printed_contract = contract_text + "\ndocument print/*.pdf for slips"

pub const line_1 = "worker,name,pay\n1,Rina,10.00\n2,Lal,20.00\n"
pub const line_2 = "worker,name,pay\n3,Mou,30.00\n"
pub const both_lines: [(Str, Str)] = [("sheets/1.csv", line_1), ("sheets/2.csv", line_2)]
pub const slips_of_line_1 = "worker,pay\n1,10.00\n2,20.00\n"
pub const all_slips = slips_of_line_1 + "3,30.00\n"

// A contract with these lines below those for the sheets and the slips.
pub fn contract_with(lines: [Str]) -> Text {
  "input sheets sheets/*.csv\noutput slips out/slips.csv\n" + lines.join("\n")
}

// Plays the scene in a working folder that has just this contract and these files.
pub fn in_factory(contract: Str = contract_text, files: [(Str, Str)] = both_lines, scene: fn()) {
  scenarios.run(
    main.main,
    autostart: false,
    files: ([("contract", contract)] + files).map(((path, text)) => (path, text.bytes)),
    other_programs: pay_program,
    scene,
  )
}

pub fn command_line(arguments: Str, release: Str = "jan", contract: Str = "contract") -> Text {
  "--contract {contract} --release {release} {arguments}"
}

// `arguments` are any further options, and then the name of the pay program.
pub fn addup(arguments: Str, release: Str = "jan", contract: Str = "contract") -> CommandResult {
  run_command(command_line(arguments, release, contract))
}

// Waits for only a moment for the outputs to settle, and for documents that are due.
pub fn addup_briefly(arguments: Str) -> CommandResult {
  addup("--settle 20ms --linger 500ms {arguments}")
}

// Returns at once, so that the test can act during the run.
pub fn start_addup(arguments: Str, release: Str = "jan") -> HostProcess {
  start_command(command_line(arguments, release))
}

// How the report of an honest run on `contract_text` begins.
pub const accepted =
  "ACCEPTED: 3 workers, 3 slips, 0 exceptions\n  `each slips.pay = sheets.pay` holds\n"

pub fn rejected(lines: [Str]) -> CommandResult {
  stdout = "REJECTED: nothing was released\n" + lines.map(line => "  {line}\n").join("")
  CommandResult { exit_code: 1, stdout }
}

pub fn not_run(message: Str) -> CommandResult {
  CommandResult { exit_code: 2, stderr: "addup: {message}\n" }
}

pub fn unusable(lines: [Str]) -> CommandResult {
  not_run("the inputs can't be used\n  {lines.join("\n  ")}")
}

pub fn has_release() -> Bool { main_host().run_function(() => io.exists("jan")) }

pub fn set_mode(path: Path, mode: Int) {
  require 0 <= mode <= 0o7777

  main_host().run_function(() => file_details.chmod(path, mode))
}

pub fn make_link(path: Path, to: Path) {
  main_host().run_function(() => file_details.make_symlink(to, path))
}

// The pay programs that the tests run, by name.
fn pay_program(name: Str) -> u8 {
  {
    match name {
      "honest" | "failing" => write_slips(all_slips)
      "skipping" => write_slips(slips_of_line_1)
      "idle" => {}
      "printing" | "jamming" => {
        write_slips(all_slips)
        io.save("out/1.pdf", "%PDF")
        io.save("out/2.pdf", if name == "jamming" { "" } else { "%PDF" })
      }
      "tampering" => {
        io.remove("sheets/2.csv")
        io.save("sheets/1.csv", line_1 + "4,Joy,5.00\n")
        io.save("sheets/3.csv", line_2)
        write_slips(all_slips)
      }
      "restoring" => io.rename("backup.csv", "out/slips.csv")
      "bungling" => {
        write_slips("worker,pay\n1,10.01\n2\n")
        io.make_folders("out/bank.csv")
        io.save("sheets/2.csv", line_2 + "\n")
      }
      "delivering" => deliver()
      "quitting" => {
        deliver()
        return 4
      }
      "reusing" => {
        deliver()
        io.rename("old.pdf", "out/slip-2.pdf")
      }
      "resending" => {
        deliver()
        io.rename("old.pdf", "out/letters/old.txt")
      }
      "hanging" => {
        deliver()
        _ = tasks.sleep(24h)
      }
      "endless" => { _ = tasks.sleep(24h) }
      else => panic("there's no such pay program")
    }
  } catch _ {
    return 70
  }

  if name is "failing" | "bungling" { 5 } else { 0 }
}

fn write_slips(text: Str) {
  io.make_folders("out")
  io.save("out/slips.csv", text)
}

// Does as `cp -r ready/. out` would.
fn deliver() {
  folder = io.Folder.open_to_edit(".")
  folder.make_folders("out")
  for entry in folder.walk("ready", _ => true) {
    if entry.stat.kind is :folder {
      folder.make_folders("out/{entry.name}")
    } else {
      folder.save("out/{entry.name}", folder.read("ready/{entry.name}"))
    }
  }
}
