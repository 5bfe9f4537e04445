// The register's folder, and what's saved when the disk, the network or the power fails.
import server/scenarios { DiskFault, power_loss, set_disk_fault, start }
import ./ada
import ./office { Clerk, kill_and_restart, long_wait, send_at_once, with_register }

with scenarios

test "the server says why it won't start, if its folder is in use or is a file" {
  with_register(() => {
    (folder, exit_code, reason) = each(
      ("office/register", 3, "another process is using"),
      ("rules.json", 1, "it isn't a folder"),
    )
    second = scenarios.run_command("--listen 127.0.0.1:8091 --rules rules.json --data {folder}")
    expect second.exit_code == exit_code and second.stdout == ""
    expect second.stderr.contains("can't keep the register in {folder}: {reason}")
  })
}

const not_saved = "ERR NOT-SAVED that may not have been saved, so look with RECORD"

test "whatever fails, an ADMIT or a WITHDRAW that got OK is never lost" {
  with_register(() => {
    ada.admit()
    clerk = Clerk("a")
    clerk.enter("BAYO", "333")
    other = Clerk("b")
    outcomes = simulate(() => send_at_once([
      (clerk, "ADMIT MEDICINE"),
      (other, "WITHDRAW ADA MICROBIOLOGY"),
    ]))
    (admitted, withdrawn) = (outcomes[0], outcomes[1])

    // A later save mustn't be built on one that failed.
    Clerk("c").admit("CHIDI", "444", "AGRICULTURE")
    power_loss()
    start([])

    reader = Clerk("d")
    reader.accepts(["RECORD CHIDI"])
    if admitted.starts_with("OK ") { reader.accepts(["RECORD BAYO"]) }
    if withdrawn.starts_with("OK ") { reader.refuses("RECORD ADA", "NOT-ADMITTED ADA") }
    for reply in outcomes.filter(reply => reply.starts_with("ERR ")) {
      expect reply.starts_with("ERR NOT-SAVED ")
    }
  })
}

test "whatever fails, a MOVE happens whole or not at all, and one that got OK is never lost" {
  with_register(() => {
    ada.admit()
    mover = Clerk("a")
    reply = simulate(() => mover.ask("MOVE ADA MICROBIOLOGY AGRICULTURE", long_wait).last() else "")
    if reply.starts_with("ERR ") { expect reply == not_saved }

    // A later save mustn't be built on one that failed.
    Clerk("b").admit("CHIDI", "444", "MEDICINE")
    power_loss()
    start([])

    reader = Clerk("c")
    record = reader.ask("RECORD ADA")
    has_moved = reply.starts_with("OK ") or record != ada.microbiology_record
    if has_moved { expect record == ada.agriculture_record }
    expect reader.ask("REGISTER AGRICULTURE").has("ADMITTED ADA") == has_moved
    expect reader.ask("REGISTER MICROBIOLOGY").has("ADMITTED ADA") == not has_moved
    reader.accepts(["RECALL ADA"])
    expect reader.ask("READBACK") == ada.read_back
  })
}

test "after a save that may have failed, RECORD shows what a restart would" {
  with_register(() => {
    ada.admit()
    clerk = Clerk("a")
    clerk.enter("BAYO", "333")
    (line, applicant) = each(
      ("ADMIT MEDICINE", "BAYO"),
      ("WITHDRAW ADA MICROBIOLOGY", "ADA"),
      ("MOVE ADA MICROBIOLOGY AGRICULTURE", "ADA"),
    )

    set_disk_fault(each(DiskFault.full, DiskFault.error))
    expect clerk.ask(line, long_wait) == [not_saved]
    clerk.refuses("ADMIT LAW", "NOT-QUALIFIED LAW")
    clerk.refuses("WITHDRAW ADA LAW", "NOT-ADMITTED ADA")
    clerk.refuses("MOVE ADA MICROBIOLOGY LAW", "NOT-QUALIFIED LAW")
    seen = clerk.ask("RECORD {applicant}")

    set_disk_fault(:ok)
    kill_and_restart()
    expect Clerk("b").ask("RECORD {applicant}") == seen
  })
}

test "the OK for a change doesn't wait for the lines that were sent after it" {
  with_register(() => {
    (line, next, ok) = each(
      ("ADMIT MEDICINE", "WITHDRAW BAYO MEDICINE", "OK ADMITTED BAYO MEDICINE"),
      ("WITHDRAW ADA MICROBIOLOGY", "ADMIT MEDICINE", "OK WITHDRAWN ADA MICROBIOLOGY"),
      (
        "MOVE ADA MICROBIOLOGY AGRICULTURE",
        "WITHDRAW ADA AGRICULTURE",
        "OK MOVED ADA MICROBIOLOGY AGRICULTURE",
      ),
    )

    ada.admit()
    clerk = Clerk("a")
    clerk.enter("BAYO", "333")
    set_disk_fault(:slow(2s))
    expect clerk.ask("{line}\n{next}", long_wait).last() == ok
  })
}
