// Decides whether a run is accepted, from what was seen of it. It uses no ports.
import ./audit
import ./books { Books, Records, Snapshot, damage_in }
import ./contracts { Contract, Source }
import ./findings { Finding, Shortfall, about_file, includes, says_of_file }
import ./freshness { Baseline }
import ./meaning
import ./workspace { Capture, files_of }

// The outputs of a run that adds up. Only `judge` can make one.
pub type Approval { pub readonly outputs: List<Capture>, pub readonly books: Books }

pub type Verdict = accepted(Approval) | rejected(List<Finding>, Shortfall)

pub fn Verdict.is_pending(self) -> Bool { self is :rejected(_, :pending) }

pub fn Verdict.lacks_document(self) -> Bool { self is :rejected(_, :lacking | :pending) }

spec fn fresh_files(baseline: Baseline, outputs: [Capture]) -> [Snapshot] {
  files_of(outputs.filter(output => baseline.is_fresh(output.history)))
}

// Whether a document that the contract asks for is missing, stale or empty. `records` has just the
// fresh files.
spec fn is_document_lacking(records: Records, baseline: Baseline, outputs: [Capture]) -> Bool {
  (any rule in records.contract.rules { meaning.has_worker_lacking(records, rule) })
    or any source in records.contract.sources {
      source.table is none
        and not records.contract.is_per_worker(source)
        and has_none_or_a_bad_one(source, baseline, outputs)
    }
}

spec fn has_none_or_a_bad_one(source: Source, baseline: Baseline, outputs: [Capture]) -> Bool {
  (every output in outputs { output.file.source != source }) or any output in outputs {
    output.file.source == source
      and (output.file.bytes.is_empty() or not baseline.is_fresh(output.history))
  }
}

// `inputs` holds the records that went in, and `observed` is what's known to be wrong already.
pub fn judge(
  take inputs: Books,
  baseline: Baseline,
  take outputs: List<Capture>,
  observed: [Finding],
) -> Verdict {
  claim if result is :accepted(approval) {
    observed.is_empty()
      and approval.outputs == old outputs
      and audit.accounts_for_everyone(approval.books.records())
  }

  // The books that were judged are those of the files that went in, and of all that are approved.
  claim if result is :accepted(approval) {
    identical(approval.books.contract, (old inputs).contract)
      and approval.books.files == (old inputs).files + files_of(approval.outputs)
  }

  claim if result is :accepted(approval) {
    every output in approval.outputs { baseline.is_fresh(output.history) }
  }

  claim if result is :accepted(approval) {
    every rule in approval.books.contract.rules { meaning.holds(approval.books.records(), rule) }
  }

  // A run is accepted if, and only if, nothing is wrong with it.
  claim (result is :accepted(_))
    == (observed.is_empty()
      and (every output in old outputs { baseline.is_fresh(output.history) })
      and damage_in((old inputs).contract, files_of(old outputs)).is_empty()
      and audit.adds_up((old inputs).records().with_files(files_of(old outputs))))

  claim if result is :rejected(reasons, _) { not reasons.is_empty() }

  // A refusal leaves nothing out. A stale file's rows don't count.
  spec records = (old inputs).records().with_files(fresh_files(baseline, old outputs))
  claim if result is :rejected(reasons, _) { audit.names_everyone(reasons, records) }
  claim if result is :rejected(reasons, _) { audit.names_every_rule(reasons, records) }
  claim if result is :rejected(reasons, _) {
    includes(reasons, observed)
      and includes(reasons, damage_in(records.contract, fresh_files(baseline, old outputs)))
  }

  claim if result is :rejected(reasons, _) {
    every output in old outputs {
      baseline.is_fresh(output.history)
        or says_of_file(reasons, output.file.path, "is left from before this run")
    }
  }

  claim if result is :rejected(_, shortfall) {
    (shortfall is not :nothing) == is_document_lacking(records, baseline, old outputs)
  }

  stale = outputs.filter_map(output => {
    if baseline.is_fresh(output.history) { return none }
    some(about_file(output.file.path, "is left from before this run"))
  })

  // A stale file's rows don't count, so its workers are listed as missing.
  var books = take inputs, damage = List<Finding>()
  for at, output in outputs {
    invariant identical(books.contract, (old inputs).contract)
    invariant books.files == (old inputs).files + fresh_files(baseline, outputs[..at])
    invariant damage == damage_in(books.contract, fresh_files(baseline, outputs[..at]))

    if baseline.is_fresh(output.history) { books.add(output.file, edit damage) }
  }

  audited = audit.check(books)
  is_worker_lacking = audited.any(finding => finding.shortfall is not :nothing)
  found = observed + stale + damage + audited
  if found.is_empty() { return :accepted(Approval { outputs, books }) }
  if not is_worker_lacking and not lacks_plain_document(books.contract, baseline, outputs) {
    return :rejected(found, :nothing)
  }

  is_pending = found.all(finding => finding.shortfall is :pending)
  :rejected(found, if is_pending { :pending } else { :lacking })
}

// Whether a `document FILE` line has no file, or a stale or empty one. The audit can't say, since
// such a line has no rule.
fn lacks_plain_document(contract: Contract, baseline: Baseline, outputs: [Capture]) -> Bool {
  contract.sources.any(source => {
    source.table is none
      and not contract.is_per_worker(source)
      and not has_good_files(source, baseline, outputs)
  })
}

// Whether a line has files, and each is fresh and isn't empty.
fn has_good_files(source: Source, baseline: Baseline, outputs: [Capture]) -> Bool {
  outputs.any(output => output.file.source == source) and outputs.all(output => {
    output.file.source != source
      or (baseline.is_fresh(output.history) and not output.file.bytes.is_empty())
  })
}
