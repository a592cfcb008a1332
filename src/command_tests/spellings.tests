// A name's case, invisible characters and direction marks don't make another vendor or place.
import server/scenarios { read_file, run_command, write_file }
import ../direction_marks { marked_spellings }
import ../main { example_notes, lowercase_lines, printed, refused, with_example }

test "a sale saves the spot though its row has the name in another form" with scenarios {
  (name, other_form) = each(("Ana", "Ana\u{200b}"), ("Işık", "IŞIK"), ("Ali", "ALİ"))
  with_example(() => {
    earlier = example_notes.utf8_lossy().replace("Ana", name)
    write_file("notes.csv", "{earlier}13,2026-12-01,{other_form},sold,2026-12-01,,\n")
    expect lowercase_lines("status --on 2026-12-10")[2..].sorted()
      == ["{name.lower_ascii()} yes no yes no yes", "bo yes no yes no no"].sorted()
  })
}

test "a pasted name is taken on the command line, and saved without its marks" with scenarios {
  with_example(() => {
    expect lowercase_lines("status Ana\u{200f}") == lowercase_lines("status Ana")
    expect run_command("record Ana\u{200f} sold").exit_code == 0
    expect run_command("record Bo spot_given --at library\u{200e}").exit_code == 0
    expect read_file("notes.csv")
      == example_notes.utf8_lossy()
        + "13,2027-03-01,Ana,sold,2027-03-01,,\n14,2027-03-01,Bo,spot_given at library,2027-03-01,,\n"
  })
}

test "a pasted name is taken in the file, and shown without its marks" with scenarios {
  rows = """
    13,2026-12-01,Ana\u{200f},sold,2026-12-01,,
    14,2026-12-03,Bo,spot_given at \u{2066}station steps\u{2069},2026-12-03,,
    15,2026-12-03,\u{202b}Cy\u{202c},induction,2026-12-03,,
    """
  with_example(() => {
    write_file("notes.csv", concat([example_notes, rows]))
    expect run_command("clashes --known-on 2026-12-31") == printed("""
      Clashes, as known on 2026-12-31
      place          vendors  first day   last day
      station steps  Ana, Bo  2026-12-03  2026-12-14
      """)
    expect run_command("status cy\u{200e} --known-on 2026-12-10") == printed("""
      Standing on 2026-12-10, as known on 2026-12-10
      vendor  badge  trial  established  agreed_absence  spot
      Cy      no     yes    no           no              no
      """)
  })
}

test "a pasted name that has no notes is refused without its marks" with scenarios {
  with_example(() => {
    expect run_command("timeline C\u{200f}y --known-on 2026-12-31")
      == refused("no note about \"Cy\" was recorded by 2026-12-31")
  })
}

test "direction marks in a name never change what a command prints or saves" with scenarios {
  (command, name) = each(
    ("status NAME", "Bo"),
    ("status NAME", "Cy"),
    ("timeline NAME", "Bo"),
    ("notes NAME", "Bo"),
    ("record NAME sold --on 2026-11-20", "Bo"),
    ("record NAME sold --new-vendor", "Bo"),
    ("record NAME sold --new-vendor", "007"),
    ("record NAME sold --new-vendor", ""),
    ("record Bo spot_given --on 2026-11-16 --at NAME", "station steps"),
    ("record Bo spot_given --new-place --at NAME", ""),
    ("correct 8 --new-place --at NAME", "שוק"),
  )
  with_example(() => {
    answer = run_command(command.replace("NAME", "'{name}'"))
    saved = read_file("notes.csv")
    for marked in marked_spellings(name) {
      write_file("notes.csv", example_notes)
      expect run_command(command.replace("NAME", "'{marked}'")) == answer
      expect read_file("notes.csv") == saved
    }
  })
}
