// Nothing is judged while it's being written, and workers' documents are waited for.
import sim
import server/scenarios { read_file, write_file }
import ./factory {
  addup, all_slips, contract_text, in_factory, line_2, make_link, printed_contract, rejected,
  slips_of_line_1, start_addup,
}

const unprinted = "`document print/*.pdf for slips` doesn't hold"

fn print_slip(worker: Int) { write_file("print/{worker}.pdf", "%PDF of {worker}") }

type Mishap = stray | twins | blank | link | wrong_pay | edited_sheet

// Returns what the report has to say of it.
fn Mishap.happen(self) -> Text {
  match self {
    :stray => {
      print_slip(9)
      "print/9.pdf: for nobody in slips"
    }
    :twins => {
      for path in ["print/1.pdf", "print/2.pdf"] { write_file(path, "%PDF") }
      "the same bytes: print/1.pdf and print/2.pdf"
    }
    :blank => {
      write_file("print/1.pdf", "")
      "print/1.pdf: is empty"
    }
    :link => {
      scenarios.remove_file("print/1.pdf")
      make_link("print/1.pdf", to: "2.pdf")
      "print/1.pdf: isn't a regular file\n  {unprinted}\n    1 (Rina): no print/1.pdf"
    }
    :wrong_pay => {
      write_file("out/slips.csv", all_slips.replace("30.00", "30.01"))
      "3 (Mou): 30.01 against 30.00"
    }
    :edited_sheet => {
      write_file("sheets/2.csv", line_2 + "\n")
      "sheets/2.csv: changed during the run"
    }
  }
}

test "a service that finishes the outputs after the program has exited is waited for"
    with scenarios {
  in_factory(() => {
    wrapper = start_addup("idle")
    for size in 1..=all_slips.size {
      scenarios.wait(600ms)
      write_file("out/slips.csv", all_slips[..size])
    }

    expect wrapper.wait_for_exit(1m) == 0
  })
}

test "an output that never settles is rejected, even if it's always right" with scenarios {
  in_factory(() => {
    wrapper = start_addup("--linger 5s idle")
    for blank_lines in 0..20 {
      scenarios.wait(600ms)
      write_file("out/slips.csv", all_slips + "\n".repeat(blank_lines))
    }

    expect wrapper.wait_for_exit(1s) == 1
    expect wrapper.stdout() == rejected(["out/slips.csv: is still being written"]).stdout
  })
}

test "a spooler's scratch file that comes and goes is never released" with scenarios {
  in_factory(contract_text + "\ndocument out/*.pdf", () => {
    operation = each(1..=340)
    (code, removal) = sim.pause_at_file_operation(
      operation,
      1m,
      () => {
        wrapper = start_addup("--linger 1s printing")
        scenarios.wait(500ms)
        write_file("out/scratch.pdf", "%P")
        wrapper.wait_for_exit(1m)
      },
      _ => scenarios.remove_file("out/scratch.pdf"),
    )

    if operation == 340 { expect removal is none and code == 1 }  // So no operation was left out.
    expect read_file("jan/outputs/out/scratch.pdf") is none
  })
}

test "whenever someone cuts the slips short or removes them, only whole ones are released"
    with scenarios {
  in_factory(() => {
    (operation, is_removed) = (each(1..=360), each(false, true))
    (result, meddling) = sim.pause_at_file_operation(
      operation,
      1m,
      () => addup("honest"),
      _ => {
        if not is_removed {
          write_file("out/slips.csv", slips_of_line_1)
        } else if read_file("out/slips.csv") is not none {
          scenarios.remove_file("out/slips.csv")
        }
      },
    )

    if operation == 360 { expect meddling is none }  // So no operation was left out.
    expect read_file("jan/outputs/out/slips.csv")
      == if result.exit_code == 0 { some(all_slips) } else { none }
  })
}

test "Ctrl-C ends the wait for the outputs to settle, and releases nothing" with scenarios {
  in_factory(() => {
    wrapper = start_addup("--settle 1h honest")
    scenarios.wait(1m)
    wrapper.signal(:int)
    expect wrapper.wait_for_exit(1s) == 130
    expect wrapper.stderr() == "addup: interrupted\n" and read_file("jan/RECEIPT.txt") is none
  })
}

test "a spooler that starts late and pauses is waited for, and no longer" with scenarios {
  in_factory(printed_contract, () => {
    wrapper = start_addup("honest")
    for worker in 1..=3 {
      scenarios.wait(15s)
      print_slip(worker)
    }

    scenarios.wait(900ms)
    write_file("print/3.pdf", "%PDF of 3, finished")
    expect wrapper.wait_for_exit(3s) == 0
    expect read_file("jan/outputs/print/3.pdf") == "%PDF of 3, finished"
  })
}

test "settling and waiting for documents share one --linger" with scenarios {
  in_factory(printed_contract, () => {
    began = Clock.monotonic()
    wrapper = start_addup("honest")
    for size in 1..=40 {
      scenarios.wait(500ms)
      write_file("print/1.pdf", "%".repeat(size))
    }

    scenarios.wait(30s)
    print_slip(3)
    expect wrapper.wait_for_exit(1h) == 1 and 60s <= Clock.monotonic() - began <= 61s
    expect wrapper.stdout() == rejected([unprinted, "  2 (Lal): no print/2.pdf"]).stdout
  })
}

test "a document may come at any moment, even as the others are being read" with scenarios {
  in_factory(printed_contract, () => {
    wrapper = start_addup("honest")
    scenarios.wait(500ms)
    for worker in 1..=2 { print_slip(worker) }
    (operation, began) = (each(1..=450), Clock.monotonic())
    (code, delay) = sim.pause_at_file_operation(
      operation,
      1m,
      () => wrapper.wait_for_exit(1h),
      _ => {
        print_slip(3)
        Clock.monotonic() - began
      },
    )

    // By then it's only watching for a change, so no operation of a reading was left out.
    if operation == 450 { expect delay is some(time) and time > 3s }
    expect code == 0 and read_file("jan/outputs/print/3.pdf") == "%PDF of 3"
  })
}

test "any other fault rejects the run at once, before or during the wait for documents"
    with scenarios {
  in_factory(printed_contract, () => {
    wrapper = start_addup("honest")
    scenarios.wait(500ms)
    print_slip(1)
    scenarios.wait(each(0s, 20s))
    if each(false, true) {
      for worker in 2..=3 { print_slip(worker) }
    }

    reason = each(Mishap.all).happen()
    expect wrapper.wait_for_exit(3s) == 1 and wrapper.stdout().contains(reason)
  })
}

test "documents aren't waited for if the program failed, or another output is missing"
    with scenarios {
  in_factory(() => {
    (program, line) =
      each(("failing", ""), ("skipping", ""), ("idle", ""), ("honest", "document out/*.txt"))
    write_file("contract", "{printed_contract}\n{line}")
    expect start_addup("{program}").wait_for_exit(2s) == 1
  })
}

test "Ctrl-C ends the wait for documents, and releases nothing" with scenarios {
  in_factory(printed_contract, () => {
    wrapper = start_addup("honest")
    scenarios.wait(20s)
    wrapper.signal(:int)
    expect wrapper.wait_for_exit(1s) == 130
    expect wrapper.stderr() == "addup: interrupted\n" and read_file("jan/RECEIPT.txt") is none
  })
}
