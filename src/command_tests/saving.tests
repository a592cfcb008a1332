// A note is saved whole or not at all, even if a command fails or several run at once.
import server/scenarios {
  check_all_or_nothing, check_concurrent, read_file, read_file_bytes, run_command, write_file,
}
import ../main { example_notes, refused, with_example, with_files }
import ./samples { place_rules, restored_rows }

test "a dry run or a refusal leaves the notes alone" with scenarios {
  with_example(() => {
    expect run_command("withdraw 12 --dry-run").stdout.contains("LOSES")
    expect run_command("record Ana barred --dry-run").stdout.ends_with("nothing was recorded.\n")
    expect run_command("record Anna sold")
      == refused("there are no notes about Anna. If that's spelled right, add --new-vendor")
    expect run_command("record ana sold --new-vendor")
      == refused("there's already a vendor named Ana")
    expect run_command("record ' ' sold --new-vendor")
      == refused("the vendor's name is blank, or can't be printed")
    expect run_command("record Ana slod").stderr
      .starts_with("standing: there's no event named \"slod\". The rules have induction, ")
    expect run_command("withdraw 9") == refused("note 9 is already withdrawn")
    expect run_command("withdraw 10")
      == refused("note 10 is a withdrawal. To undo it, record the event again")
    expect run_command("withdraw 13") == refused("there's no note 13")
    expect read_file("notes.csv") == example_notes.utf8_lossy()
  })
}

test "notes that can't be read aren't replaced" with scenarios {
  damaged = concat([example_notes, each(copy "13,2026-".bytes, [0xff])])
  with_example(() => {
    write_file("notes.csv", damaged)
    expect run_command("record Ana sold").exit_code == if damaged.utf8() is none { 2 } else { 1 }
    expect read_file_bytes("notes.csv") == damaged
  })
}

test "whatever fails, a note is recorded whole or not at all" with scenarios {
  command = each("withdraw 12", "correct 3 --on 2026-10-06 --at library")
  with_example(() => check_all_or_nothing(command, reads: ["notes Ana"]))
}

table Concurrent | arguments: Str {
  sale           | "record Ana sold"
  newcomer       | "record Cy induction --new-vendor"
  withdrawal     | "withdraw 12"
  correction     | "correct 12 --on 2026-11-05"
  reading        | "notes Ana"
}

test "two commands at once act as if one ran after the other" (
  first: Concurrent,
  second: Concurrent,
) with scenarios {
  with_example(() => check_concurrent(first.arguments, second.arguments))
}

table Giving     | arguments: Str {
  pier_to_bo     | "record Bo spot_given --at pier --new-place"
  pier_to_di     | "record Di spot_given --at Pier --new-place"
  library_to_ana | "record Ana spot_given --at library"
  library_to_cy  | "record Cy spot_given --at library"
  bo_to_pier     | "correct 4 --at pier --new-place"
  listing        | "clashes"
}

test "when two people give out a place at once, the later is told of the earlier" (
  first: Giving,
  second: Giving,
) with scenarios {
  with_files(place_rules, restored_rows, () => check_concurrent(first.arguments, second.arguments))
}
