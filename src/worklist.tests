// What the worklist prints, by the real main on a simulated machine.
import server/scenarios { CommandResult, Peers, main_host, run_command, write_file }
import ./machine {
  FakeArchive, header, listing, report_file, run_worklist, save_report, waiting_in, with_machine,
  work_once, worker,
}
import ./samples { gone, matched, new_crack, report_of, unseen }
import ./uploads { joint, lines_of, whole_run }

with scenarios
with Peers = FakeArchive {}

// ## Rows

test "the worklist ranks cracks across tunnels" {
  with_machine(() => {
    save_report(report_of("fleet-12.2027-01-07.a.upstream", [
      matched("F1", 240, 3, (1, 2), 1),
      new_crack(900, 12, 4, 5),
      gone(`F2, "by the bend"`, 1850, none, 2),
      matched("F3", 2700, 12, (3, 3), 15),
    ]))
    save_report(
      report_of(
        "effra-3.2027-01-07.a.downstream",
        [
          matched("E2", 2600, 9, (2, 3), 2),
          matched("E1", 1200, none, (1, 2), 9),
          unseen("E3", 100, 6, 4),
        ],
        [:incomplete],
        (500, 3000),
      )
    )

    expect run_worklist() == listing("""
      worse,effra-3,E2,2600,upstream,9,2,3,2027-01-07.a.downstream#2,incomplete
      worse,effra-3,E1,1200,upstream,,1,2,2027-01-07.a.downstream#9,incomplete
      worse,fleet-12,F1,240,upstream,3,1,2,2027-01-07.a.upstream#1,
      new,fleet-12,,900,upstream,12,,5,2027-01-07.a.upstream#4,
      unseen,effra-3,E3,100,upstream,6,4,,,incomplete
      gone,fleet-12,"F2, ""by the bend\"\"",1850,upstream,,2,,,
      no_worse,fleet-12,F3,2700,upstream,12,3,3,2027-01-07.a.upstream#15,
      """)
  })
}

test "the worklist joins the runs from both ends of a blocked tunnel" {
  with_machine(() => {
    first = [
      new_crack(1500, 12, 9, 2),
      new_crack(1520, 12, 10, 2),
      new_crack(1700, 3, 12, 1),
      unseen("D", 2800, 6, 3),
      unseen("C", 2200, 9, 1),
      gone("E", 700, 6, 2),
      matched("A", 240, 3, (2, 2), 1),
      matched("B", 1400, 12, (2, 2), 7),
    ]

    second = [
      matched("B", 1400, 12, (2, 3), 14),
      new_crack(1515, 1, 11, 3),
      new_crack(1470, 11, 12, 2),
      new_crack(1731, 3, 8, 1),
      unseen("D", 2800, 6, 3),
      unseen("A", 240, 3, 2),
      unseen("E", 700, 6, 2),
      gone("C", 2200, 9, 1),
    ]

    save_report(report_of("t.2027-01-06.a.upstream", first, covered: (0, 1750)))
    save_report(report_of("t.2027-01-07.b.downstream", second, [:incomplete], (1300, 2500)))
    expect run_worklist() == listing("""
      worse,t,B,1400,upstream,12,2,3,2027-01-06.a.upstream#7 2027-01-07.b.downstream#14,incomplete
      new,t,,1520,upstream,12,,3,2027-01-06.a.upstream#10 2027-01-07.b.downstream#11,incomplete
      new,t,,1500,upstream,12,,2,2027-01-06.a.upstream#9 2027-01-07.b.downstream#12,incomplete
      new,t,,1700,upstream,3,,1,2027-01-06.a.upstream#12,
      new,t,,1731,upstream,3,,1,2027-01-07.b.downstream#8,incomplete
      unseen,t,D,2800,upstream,6,3,,,incomplete
      gone,t,E,700,upstream,6,2,,,incomplete
      gone,t,C,2200,upstream,9,1,,,incomplete
      no_worse,t,A,240,upstream,3,2,2,2027-01-06.a.upstream#1,incomplete
      """)
  })
}

test "runs are joined in order of their names' bytes" {
  with_machine(() => {
    for (run, cm) in [("a", 100), ("a-1", 110), ("B", 120)] {
      save_report(report_of("t.2027-01-07.{run}.upstream", [new_crack(cm, 3, 1, 1)]))
    }

    seen_in = "2027-01-07.B.upstream#1 2027-01-07.a-1.upstream#1 2027-01-07.a.upstream#1"
    expect run_worklist() == listing("new,t,,120,upstream,3,,1,{seen_in},")
  })
}

fn save_reports_of_two_years() {
  last_year = [matched("A", 240, 3, (1, 2), 1), new_crack(900, 12, 4, 1)]
  save_report(report_of("t.2026-03-01.a.upstream", last_year))

  aligned = [new_crack(2000, 12, 9, 2), matched("A", 240, 3, (2, 2), 1)]
  save_report(report_of("t.2027-01-07.a.upstream", aligned, compared_with: "2026-03-01"))
  poor = [new_crack(2000, 12, 5, 2), matched("A", 240, 3, (2, 1), 1)]
  save_report(report_of("t.2027-01-07.b.upstream", poor, [:poorly_aligned], none, "2026-03-01"))

  for name in ["u.2027-01-07.a.upstream", "u.2027-01-06.b.downstream"] {
    first = report_of(name, [new_crack(500, 12, 2, 3)], [:no_earlier_survey], none, none)
    save_report(Report { ..first, measured_from: first.survey.entry })
  }
}

test "runs that were compared with different surveys, or with none, aren't joined" {
  with_machine(() => {
    save_reports_of_two_years()
    expect run_worklist() == listing("""
      worse,t,A,240,upstream,3,1,2,2026-03-01.a.upstream#1,
      new,u,,500,downstream,12,,3,2027-01-06.b.downstream#2,no_earlier_survey
      new,u,,500,upstream,12,,3,2027-01-07.a.upstream#2,no_earlier_survey
      new,t,,2000,upstream,12,,2,2027-01-07.a.upstream#9,
      new,t,,2000,upstream,12,,2,2027-01-07.b.upstream#5,poorly_aligned
      new,t,,900,upstream,12,,1,2026-03-01.a.upstream#4,
      no_worse,t,A,240,upstream,3,2,2,2027-01-07.a.upstream#1 2027-01-07.b.upstream#1,poorly_aligned
      """)
  })
}

test "--since leaves out the runs before its day" {
  with_machine(() => {
    save_reports_of_two_years()
    expect run_worklist("--since 2027-01-07") == listing("""
      new,u,,500,upstream,12,,3,2027-01-07.a.upstream#2,no_earlier_survey
      new,t,,2000,upstream,12,,2,2027-01-07.a.upstream#9,
      new,t,,2000,upstream,12,,2,2027-01-07.b.upstream#5,poorly_aligned
      no_worse,t,A,240,upstream,3,2,2,2027-01-07.a.upstream#1 2027-01-07.b.upstream#1,poorly_aligned
      """)
  })
}

test "--since needs a real date, and --worklist" {
  with_machine(() => {
    save_reports_of_two_years()
    result = if each(true, false) {
      run_worklist("--since {each("2027-02-30", "2027-1-7", "20270107", "today")}")
    } else {
      run_command("{worker()} --once --since 2027-01-07")
    }

    expect result.exit_code == 2 and result.stdout == "" and result.stderr.contains("--since")
  })
}

test "a crack that's gone by one run is unseen if another may have seen it" {
  with_machine(() => {
    cracks = [("A", 1000), ("B", 3000), ("C", 5000)]
    mended = cracks.map(((id, cm)) => gone(id, cm, 3, 2))
    save_report(report_of("t.2027-01-07.a.upstream", mended, covered: (0, 6000)))

    unsure = [new_crack(1500, none, 9, 1), new_crack(3501, 3, 6, 1), new_crack(5100, 5, 2, 1)]
      + cracks.map(((id, cm)) => unseen(id, cm, 3, 2))
    save_report(report_of("t.2027-01-07.b.downstream", unsure, [:wrong_end], none))

    expect run_worklist() == listing("""
      new,t,,1500,upstream,,,1,2027-01-07.b.downstream#9,wrong_end
      new,t,,3501,upstream,3,,1,2027-01-07.b.downstream#6,wrong_end
      new,t,,5100,upstream,5,,1,2027-01-07.b.downstream#2,wrong_end
      unseen,t,A,1000,upstream,3,2,,,wrong_end
      gone,t,B,3000,upstream,3,2,,,wrong_end
      gone,t,C,5000,upstream,3,2,,,wrong_end
      """)
  })
}

test "twins, odd ids and a gone that wasn't covered each get the right row" {
  with_machine(() => {
    mended = [
      gone("A", 100, 3, 2),
      gone("A", 100, 3, 2),
      gone("=1+1", 2900, 9, 4),
      gone("by the\nbend", 2000, 6, 1),
    ]
    partial = [
      matched("A", 100, 3, (2, 3), 7),
      unseen("=1+1", 2900, 9, 4),
      unseen("A", 100, 3, 2),
      unseen("by the\nbend", 2000, 6, 1),
    ]
    save_report(report_of("t.2027-01-07.a.upstream", mended, covered: (0, 2500)))
    save_report(report_of("t.2027-01-07.b.downstream", partial, [:incomplete], (0, 500)))
    expect run_worklist() == listing("""
      worse,t,A,100,upstream,3,2,3,2027-01-07.b.downstream#7,incomplete
      unseen,t,=1+1,2900,upstream,9,4,,,incomplete
      unseen,t,A,100,upstream,3,2,,,incomplete
      gone,t,"by the
      bend",2000,upstream,6,1,,,incomplete
      """)
  })
}

test "an old crack with a lookalike 280 cm away is unseen, in its report and in the worklist" {
  with_machine(() => {
    sights: List<(Int, Text)> = [
      (600, joint),
      (800, `"side_pipe","clock":2`),
      (1100, joint),
      (1600, joint),
      (1630, `"crack","grade":2,"clock":12`),
      (1820, `"side_pipe","clock":3`),
      (2100, joint),
      (2600, joint),
      (3100, `"manhole"`),
    ]

    write_file("in/a.jsonl", lines_of("a", sights, "effra").join(""))
    work_once()
    expect run_worklist() == listing("""
      new,effra,,1530,upstream,12,,2,2027-01-07.a.upstream#5,
      unseen,effra,B,1250,upstream,12,1,,,
      """)
  })
}

// ## Folders with no reports

test "with no reports, the worklist is just its header" {
  with_machine(() => {
    write_file(each("out/notes.txt", "out/reports/notes.json"), "not a report")
    expect run_worklist() == CommandResult { stdout: header }
  })
}

test "there's no worklist for a folder that can't be read" {
  with_machine(() => {
    if each(none, "out", "out/reports", "out/surveys") is some(path) {
      write_file(path, "not a folder")
    }

    result = run_worklist()
    expect result.exit_code == 2 and result.stdout == "" and result.stderr.contains("out")
  })
}

// ## By grade

test "--by-grade lifts a bad crack that's no worse, and puts a gone one last" {
  with_machine(() => {
    findings = [
      matched("F1", 240, 3, (3, 5), 2),
      new_crack(900, 12, 5, 4),
      new_crack(400, 6, 3, 1),
      unseen("F5", 2900, none, 3),
      gone("F3", 1850, 9, 5),
      matched("F2", 1200, 3, (5, 5), 8),
      matched("F4", 2300, 12, (2, 2), 14),
    ]

    save_report(report_of("fleet-12.2027-01-07.a.upstream", findings, [:incomplete], (0, 2500)))
    expect run_worklist("--by-grade") == listing("""
      worse,fleet-12,F1,240,upstream,3,3,5,2027-01-07.a.upstream#2,incomplete
      no_worse,fleet-12,F2,1200,upstream,3,5,5,2027-01-07.a.upstream#8,incomplete
      new,fleet-12,,900,upstream,12,,4,2027-01-07.a.upstream#5,incomplete
      unseen,fleet-12,F5,2900,upstream,,3,,,incomplete
      no_worse,fleet-12,F4,2300,upstream,12,2,2,2027-01-07.a.upstream#14,incomplete
      new,fleet-12,,400,upstream,6,,1,2027-01-07.a.upstream#3,incomplete
      gone,fleet-12,F3,1850,upstream,9,5,,,incomplete
      """)
    expect run_worklist() == listing("""
      worse,fleet-12,F1,240,upstream,3,3,5,2027-01-07.a.upstream#2,incomplete
      new,fleet-12,,900,upstream,12,,4,2027-01-07.a.upstream#5,incomplete
      new,fleet-12,,400,upstream,6,,1,2027-01-07.a.upstream#3,incomplete
      unseen,fleet-12,F5,2900,upstream,,3,,,incomplete
      gone,fleet-12,F3,1850,upstream,9,5,,,incomplete
      no_worse,fleet-12,F2,1200,upstream,3,5,5,2027-01-07.a.upstream#8,incomplete
      no_worse,fleet-12,F4,2300,upstream,12,2,2,2027-01-07.a.upstream#14,incomplete
      """)
  })
}

test "with --by-grade, rows of one grade go by status, tunnel, distance and text" {
  with_machine(() => {
    in_t = [
      new_crack(1000, 12, 6, 3),
      new_crack(1000, 6, 7, 3),
      new_crack(90, 3, 1, 3),
      unseen("T3", 2800, 9, 3),
      gone("T2", 1800, 9, 1),
      matched("T0", 50, 9, (4, 4), 2),
      matched("T1", 500, 3, (5, 2), 4),
    ]

    in_u = [new_crack(2000, none, 9, 3), gone("U2", 700, 3, 2), matched("U1", 100, 12, (3, 3), 1)]
    save_report(report_of("t.2027-01-07.a.upstream", in_t, [:incomplete], (0, 2500)))
    save_report(report_of("U.2027-01-07.a.upstream", in_u))
    expect run_worklist("--by-grade") == listing("""
      no_worse,t,T0,50,upstream,9,4,4,2027-01-07.a.upstream#2,incomplete
      new,U,,2000,upstream,,,3,2027-01-07.a.upstream#9,
      new,t,,90,upstream,3,,3,2027-01-07.a.upstream#1,incomplete
      new,t,,1000,upstream,12,,3,2027-01-07.a.upstream#6,incomplete
      new,t,,1000,upstream,6,,3,2027-01-07.a.upstream#7,incomplete
      unseen,t,T3,2800,upstream,9,3,,,incomplete
      no_worse,U,U1,100,upstream,12,3,3,2027-01-07.a.upstream#1,
      no_worse,t,T1,500,upstream,3,5,2,2027-01-07.a.upstream#4,incomplete
      gone,U,U2,700,upstream,3,2,,,
      gone,t,T2,1800,upstream,9,1,,,incomplete
      """)
  })
}

test "with --by-grade, worse cracks still come first, even before higher grades" {
  with_machine(() => {
    save_report(report_of("t.2027-01-07.a.upstream", [
      matched("A", 100, 3, (5, 5), 1),
      matched("B", 200, 3, (1, 2), 2),
      matched("C", 300, 3, (2, 3), 3),
      new_crack(400, 3, 4, 4),
    ]))
    expect run_worklist("--by-grade") == listing("""
      worse,t,C,300,upstream,3,2,3,2027-01-07.a.upstream#3,
      worse,t,B,200,upstream,3,1,2,2027-01-07.a.upstream#2,
      no_worse,t,A,100,upstream,3,5,5,2027-01-07.a.upstream#1,
      new,t,,400,upstream,3,,4,2027-01-07.a.upstream#4,
      """)
  })
}

test "--by-grade goes by the highest grade that the runs since --since saw" {
  with_machine(() => {
    save_report(report_of("t.2027-01-06.a.upstream", [
      new_crack(1500, 12, 9, 2),
      matched("A", 600, 3, (5, 5), 4),
      matched("B", 2400, 9, (4, 2), 15),
    ]))
    save_report(report_of("t.2027-01-07.b.downstream", [
      new_crack(1510, 12, 8, 3),
      new_crack(200, 6, 18, 1),
      gone("A", 600, 3, 5),
      matched("B", 2400, 9, (4, 4), 3),
    ]))

    expect run_worklist("--by-grade") == listing("""
      no_worse,t,A,600,upstream,3,5,5,2027-01-06.a.upstream#4,
      no_worse,t,B,2400,upstream,9,4,4,2027-01-06.a.upstream#15 2027-01-07.b.downstream#3,
      new,t,,1500,upstream,12,,3,2027-01-06.a.upstream#9 2027-01-07.b.downstream#8,
      new,t,,200,upstream,6,,1,2027-01-07.b.downstream#18,
      """)
    expect run_worklist("--by-grade --since 2027-01-07") == listing("""
      no_worse,t,B,2400,upstream,9,4,4,2027-01-07.b.downstream#3,
      new,t,,1510,upstream,12,,3,2027-01-07.b.downstream#8,
      new,t,,200,upstream,6,,1,2027-01-07.b.downstream#18,
      gone,t,A,600,upstream,3,5,,,
      """)
  })
}

test "with --by-grade, a gone that a waiting run holds back goes by its previous grade" {
  with_machine(() => {
    in_t = [new_crack(2000, 6, 11, 2), gone("A", 800, 12, 4)]
    in_u = [gone("B", 300, 3, 5), matched("C", 1700, 9, (3, 3), 10)]
    save_report(report_of("t.2027-01-07.a.upstream", in_t))
    save_report(report_of("u.2027-01-07.a.upstream", in_u))
    write_file(report_file("b", "t", :downstream), `{"survey":{"tunnel":"t",`)

    result = run_worklist("--by-grade")
    expect result.exit_code == 1 and waiting_in(result) == ["t.2027-01-07.b.downstream"]
    expect result.stdout
      == listing("""
        unseen,t,A,800,upstream,12,4,,,
        no_worse,u,C,1700,upstream,9,3,3,2027-01-07.a.upstream#10,
        new,t,,2000,upstream,6,,2,2027-01-07.a.upstream#11,
        gone,u,B,300,upstream,3,5,,,
        """).stdout

    usual = run_worklist()
    expect result == CommandResult { ..usual, stdout: result.stdout }
    expect result.stdout.lines().sorted() == usual.stdout.lines().sorted()
  })
}

test "--by-grade needs --worklist, and starts no worker" {
  with_machine(() => {
    write_file("in/a.jsonl", each("\n", whole_run("a").join("")))
    before = main_host().edit_disk(disk => disk.changes_tried)
    stderr = "sewer-intake: --by-grade is only for --worklist (see --help)\n"
    expect run_command("{each("{worker()} --once", worker(), "--out out")} --by-grade")
      == CommandResult { exit_code: 2, stderr }
    expect main_host().edit_disk(disk => disk.changes_tried) == before
  })
}
