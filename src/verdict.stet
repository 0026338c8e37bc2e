// Decides whether a run is accepted, from what was seen of it. It uses no ports.
import ./audit
import ./books { Books, Snapshot, damage_in }
import ./checks
import ./contracts { Source }
import ./findings { Finding, about_file, includes, says_of_file }
import ./freshness { Baseline }
import ./meaning
import ./workspace { Capture, files_of }

// The outputs of a run that adds up. Only `judge` can make one.
pub type Approval { pub readonly outputs: List<Capture>, pub readonly books: Books }

// A run `lacks_document` if one that the contract asks for is missing, stale or empty.
pub type Verdict = accepted(Approval) | rejected(List<Finding>, lacks_document: Bool)

// Whether all that's wrong is that some workers' documents don't exist yet.
pub fn Verdict.is_pending(self) -> Bool {
  self is :rejected(found, _) and found.all(finding => finding.is_pending)
}

pub fn Verdict.lacks_document(self) -> Bool { self is :rejected(_, true) }

spec fn fresh_files(baseline: Baseline, outputs: [Capture]) -> [Snapshot] {
  files_of(outputs.filter(output => baseline.is_fresh(output.history)))
}

// `inputs` holds the records that went in, and `observed` is what's known to be wrong already.
pub fn judge(
  take inputs: Books,
  baseline: Baseline,
  take outputs: List<Capture>,
  observed: [Finding],
) -> Verdict {
  claim if result is :accepted(approval) {
    observed.is_empty()
      and approval.outputs == old outputs
      and audit.accounts_for_everyone(approval.books.records())
  }

  // The books that were judged are those of the files that went in, and of all that are approved.
  claim if result is :accepted(approval) {
    identical(approval.books.contract, (old inputs).contract)
      and approval.books.files == (old inputs).files + files_of(approval.outputs)
  }

  claim if result is :accepted(approval) {
    every output in approval.outputs { baseline.is_fresh(output.history) }
  }

  claim if result is :accepted(approval) {
    every rule in approval.books.contract.rules { meaning.holds(approval.books.records(), rule) }
  }

  // A run is accepted if, and only if, nothing is wrong with it.
  claim (result is :accepted(_))
    == (observed.is_empty()
      and (every output in old outputs { baseline.is_fresh(output.history) })
      and damage_in((old inputs).contract, files_of(old outputs)).is_empty()
      and audit.adds_up((old inputs).records().with_files(files_of(old outputs))))

  claim if result is :rejected(reasons, _) { not reasons.is_empty() }

  // A refusal leaves nothing out. A stale file's rows don't count.
  spec records = (old inputs).records().with_files(fresh_files(baseline, old outputs))
  claim if result is :rejected(reasons, _) { audit.names_everyone(reasons, records) }
  claim if result is :rejected(reasons, _) { audit.names_every_rule(reasons, records) }
  claim if result is :rejected(reasons, _) {
    includes(reasons, observed)
      and includes(reasons, damage_in(records.contract, fresh_files(baseline, old outputs)))
  }

  claim if result is :rejected(reasons, _) {
    every output in old outputs {
      baseline.is_fresh(output.history)
        or says_of_file(reasons, output.file.path, "is left from before this run")
    }
  }

  // A document is lacking if a worker has none, or a plain line has none, or a stale or empty one.
  claim if result is :rejected(_, is_lacking) {
    is_lacking
      == ((any rule in records.contract.rules {
        rule.check is :documents(wanted) and not meaning.everyone_has_one(records, wanted)
      })
        or any source in records.contract.sources {
          source.table is none
            and not records.contract.is_per_worker(source)
            and ((every output in old outputs { output.file.source != source })
              or any output in old outputs {
                output.file.source == source
                  and (output.file.bytes.is_empty() or not baseline.is_fresh(output.history))
              })
        })
  }

  stale = outputs.filter_map(output => {
    if baseline.is_fresh(output.history) { return none }
    some(about_file(output.file.path, "is left from before this run"))
  })

  // A stale file's rows don't count, so its workers are listed as missing.
  var books = take inputs, damage = List<Finding>()
  for at, output in outputs {
    invariant identical(books.contract, (old inputs).contract)
    invariant books.files == (old inputs).files + fresh_files(baseline, outputs[..at])
    invariant damage == damage_in(books.contract, fresh_files(baseline, outputs[..at]))

    if baseline.is_fresh(output.history) { books.add(output.file, edit damage) }
  }

  found = observed + stale + damage + audit.check(books)
  if found.is_empty() { return :accepted(Approval { outputs, books }) }
  :rejected(found, is_any_undelivered(books, baseline, outputs))
}

fn is_any_undelivered(books: Books, baseline: Baseline, outputs: [Capture]) -> Bool {
  contract = books.contract
  contract.rules.any(rule => checks.lacks_document(rule, books)) or contract.sources.any(source => {
    source.table is none
      and not contract.is_per_worker(source)
      and not is_delivered(source, baseline, outputs)
  })
}

// Whether a line has files, and each is fresh and isn't empty.
fn is_delivered(source: Source, baseline: Baseline, outputs: [Capture]) -> Bool {
  outputs.any(output => output.file.source == source) and outputs.all(output => {
    output.file.source != source
      or (baseline.is_fresh(output.history) and not output.file.bytes.is_empty())
  })
}
