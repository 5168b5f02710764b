// These tests run the real main on a simulated machine, which has the example office.

import server/scenarios { CommandResult, run_command, start_command, write_file }

const example = embed "../../example/"

fn with_example(scene: fn()) {
  scenarios.run(main, autostart: false, () => {
    for (name, contents) in example { write_file("office/{name}", contents) }
    scene()
  })
}

test "the roster has each learner's levels and class" with scenarios {
  roster = """
    learner  listening  speaking   reading  writing  class
    Hēmi     Māhuri*    Kākano?    -?       -?       Kōrero Mai*?
    Aroha    Pihinga*   Pihinga*?  -?       -        Whakawhiti Kōrero*
    Wiremu   -?         -?         -?       -?       Tīmatanga?

    ? not settled   * rests on an inferred ability   - no level yet

    """
  with_example(() => {
    expect run_command("office --on 2027-01-07") == CommandResult { stdout: roster }
  })
}

test "a profile has the evidence, the contradictions and what to observe next" with scenarios {
  profile = """
    Hēmi, as of 2027-01-07
    class: Kōrero Mai, partly inferred, not settled; could be Whakawhiti Kōrero or Rumaki

    listening: Māhuri, partly inferred
      Kākano   hears greetings       inferred  from "follows elders"
      Pihinga  follows conversation  inferred  from "follows elders"
      Māhuri   follows elders        shown     shown ×3 (marae, home)

    speaking: Kākano, not settled; could be up to Māhuri
      Kākano   greets         shown         shown ×2 (class)
      Kākano   gives pepeha   shown         shown ×1 (class)
      Pihinga  converses      undecided     not yet ×1 (class); disputed ×1 (marae)
      Māhuri   tells a story  not observed

    reading: no level yet, not settled; could be up to Pihinga
      Kākano   reads signs  out of date
      Pihinga  reads pānui  not observed

    writing: no level yet, not settled; could be up to Pihinga
      Kākano   writes words     not observed
      Pihinga  writes messages  not observed

    contradictions
      converses  at December hui, Tama recorded shown but Mere recorded not yet

    observe next
      converses     settles a contradiction  2 occasions, covering 2 of: class, marae, home
      reads signs   settles the class        2 occasions
      writes words  settles the level        2 occasions

    """
  with_example(() => {
    expect run_command("office --on 2027-01-07 --learner hēmi") == CommandResult { stdout: profile }
    expect run_command("office --learner Hemi")
      == CommandResult { exit_code: 1, stderr: "placement: the learner \"Hemi\" isn't listed\n" }
  })
}

test "an old not yet doesn't settle someone who has since shown a harder ability" with scenarios {
  occasions = """
    occasion,date,setting
    February,2026-02-01,marae
    March,2026-03-01,class
    April,2026-04-01,class
    December 1,2026-12-01,class
    December 8,2026-12-08,class
    """
  observations = """
    learner,ability,outcome,occasion,teacher
    Hēmi,follows conversation,shown,February,Mere
    Hēmi,hears greetings,not yet,March,Mere
    Hēmi,hears greetings,not yet,April,Mere
    Hēmi,follows conversation,shown,December 1,Mere
    Hēmi,follows conversation,shown,December 8,Mere
    """
  with_example(() => {
    write_file("office/occasions.csv", occasions)
    write_file("office/observations.csv", observations)

    // By the second day, February is too old, and the harder ability is only undecided.
    for (day, reason) in [("2027-01-07", "contradiction"), ("2027-02-07", "class")] {
      printed = run_command("office --on {day} --learner Hēmi --json").stdout
      placed = json.decode<placement.Placement>(printed)
      expect placed.skills.listening.level is none and not placed.skills.listening.is_settled
      expect placed.class.name == "Tīmatanga" and not placed.class.is_settled

      next = placed.observe_next.filter(one => one.skill is :listening)[0]
      expect next.ability == "hears greetings" and next.settles.name == reason
    }
  })
}

test "one not yet after a showing is flagged, even where one occasion decides" with scenarios {
  observations = """
    learner,ability,outcome,occasion,teacher
    Aroha,follows conversation,shown,October class,Mere
    Aroha,follows conversation,shown,Matariki 2026,Tama
    Aroha,converses,shown,Matariki 2026,Tama
    Aroha,converses,shown,October class,Mere
    Aroha,gives pepeha,shown,Matariki 2026,Tama
    Aroha,gives pepeha,shown,October class,Mere
    Aroha,gives pepeha,not yet,November class,Mere
    Aroha,gives pepeha,not yet,December hui,Tama
    """
  with_example(() => {
    write_file("office/observations.csv", observations)
    doubted = run_command("office --on 2026-11-10 --learner Aroha").stdout
    expect doubted.contains("class: Kōrero Mai, partly inferred, not settled; could be Whakawhiti")
    expect doubted.contains("shown at October class (2026-10-13) but not at November class")
    expect doubted.contains("settles a contradiction  1 occasion\n")

    confirmed = run_command("office --on 2026-12-12 --learner Aroha").stdout
    expect confirmed.contains("class: Kōrero Mai, partly inferred\n")
    expect not confirmed.contains("contradiction")
  })
}

test "a class that's inferred from an ability in doubt isn't settled" with scenarios {
  observations = """
    learner,ability,outcome,occasion,teacher
    Wiremu,greets,not yet,October class,Mere
    Wiremu,greets,not yet,November class,Mere
    Wiremu,follows elders,shown,Matariki 2026,Mere
    Wiremu,follows elders,shown,October class,Mere
    Wiremu,follows elders,shown,November class,Mere
    Wiremu,follows elders,not yet,Whānau dinner,Mere
    Wiremu,follows elders,not yet,December hui,Mere
    """
  with_example(() => {
    write_file("office/observations.csv", observations)
    expect run_command("office --on 2026-11-10 --learner Wiremu").stdout
      .contains("class: Kōrero Mai, partly inferred\n")
    expect run_command("office --on 2027-01-07 --learner Wiremu").stdout
      .contains("class: Kōrero Mai, partly inferred, not settled\n")
  })
}

test "JSON has a line for each learner, and marks what's inferred" with scenarios {
  with_example(() => {
    lines = run_command("office --on 2027-01-07 --json").stdout.lines().map(line => "{line}")
    expect lines.map(line => json.decode<placement.Placement>(line).learner)
      == ["Hēmi", "Aroha", "Wiremu"]
    expect lines[0].contains(`"status":"inferred","inferred_from":"follows elders"`)
    expect lines[0].contains(`"contradictions":[{"kind":"teachers_disagree","occasion":`)
    expect run_command("office --on 2027-01-07 --json --learner Aroha").stdout == lines[1] + "\n"
  })
}

test "a mistake in the records names its file and line, and places nobody" with scenarios {
  with_example(() => {
    write_file("office/learners.csv", "learner\nHemi\n")
    expect run_command("office") == CommandResult {
      exit_code: 1,
      stderr: "placement: observations.csv: line 2: the learner \"Hēmi\" isn't listed\n",
    }
  })
}

test "a missing folder or a wrong option exits with 2" with scenarios {
  with_example(() => {
    expect run_command("x") == CommandResult {
      exit_code: 2,
      stderr: "placement: \"x/progression.json\": no such file or folder\n",
    }

    expect run_command("office --on 2027-02-30").exit_code == 2
    expect run_command("--help").stdout.contains("usage")
  })
}

test "a damaged file is read or refused, and never crashes the command" (
  which: u8,
  position: u16,
  new_byte: u8?,
) with scenarios {
  (name, contents) = example[Int(which) % example.size]
  var damaged = copy contents
  index = Int(position) % damaged.size
  if new_byte is some(byte) { damaged[index] = byte } else { damaged.truncate(index) }

  with_example(() => {
    write_file("office/{name}", damaged)
    result = run_command("office --on 2027-01-07")
    if damaged.utf8() is none {
      expect result.exit_code == 2 and result.stderr.contains(name)
    } else {
      expect result.exit_code == if result.stdout.is_empty() { 1 } else { 0 }
    }
  })
}

test "a reader that goes away ends the tool with 141" with scenarios {
  with_example(() => {
    process = start_command("office")
    process.close_output()
    expect process.wait_for_exit(1m) == 141
  })
}
