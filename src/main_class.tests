// These tests run the whole command with --class.
import server/scenarios { CommandResult, run_command }
import ./main { at_limit, below_class, open_loop, run_from, unadjusted_open_loop, with_tool }

const loop_with_spur = """
  benchmark A 1.000
  level A B 0.500 1000
  level B C 0.250 2000
  level A C 0.744 1000
  level C S -1.200 300
  level S T 0.1002 250
  level T S -0.1000 250

  """

const misread_dike = """
  benchmark C0 5.000
  benchmark C3 5.300
  # the crest
  level C0 C1 0.1002 900
  level C1 C2 0.1251 1000
  level C2 C3 0.0999 1100
  # the toe
  level T0 T1 0.1001 900
  level T1 T2 0.0998 1000
  level T2 T3 0.1003 1100
  # the cross sections
  level C0 T0 -3.0000 20
  level C1 T1 -3.0001 30
  level C2 T2 -2.9999 20
  level C3 T3 -3.0000 30
  level T3 P 0.4000 200
  level P T3 -0.4061 200
  level P T3 -0.4002 200

  """

test "a class is from 0.01 to 1000, with at most two decimals" with scenarios {
  with_tool(() => {
    for class in ["0", "0.009", "2.995", "1000.01", "-3", "three", "nan", "3,5", ""] {
      result = run_command("polder.txt --class={class}")
      expect result.exit_code == 2 and result.stdout == "" and result.stderr.contains("--class")
    }

    expect run_command("polder.txt --class 0.01").stdout.contains("Class 0.01 mm/sqrt(km): FAILED")
    expect run_command("polder.txt --class 1000").stdout
      .contains("Class 1000.00 mm/sqrt(km): passed")
  })
}

test "a score that equals the class passes, and a spur's leg is unchecked" with scenarios {
  stdout = """
    Settled: every imbalance is within 10 pm, and no correction is in transit.

    marker  height (m)
    A          1.00000  fixed
    B          1.49850
    C          1.74550
    S          0.54550
    T          0.64560

    Class 3.00 mm/sqrt(km): passed. Records checked: 5 of 7.
    Unchecked lines: 1,5

    """
  with_tool(() => {
    expect run_command("--class 3 --worst 0", input: loop_with_spur) == CommandResult { stdout }
  })
}

test "a survey in which nothing is checked fails" with scenarios {
  input = """
    benchmark A 0
    level A B 1.5

    level B C -0.25 300

    """
  stdout = """
    Settled: every imbalance is within 10 pm, and no correction is in transit.

    marker  height (m)
    A          0.00000  fixed
    B          1.50000
    C          1.25000

    Measurements that fit worst:
    line  from  to  measured (m)  misfit (mm)  mm/sqrt(km)
       2  A     B        1.50000         0.00         0.00
       4  B     C       -0.25000         0.00         0.00

    Class 12.00 mm/sqrt(km): FAILED. Records checked: 0 of 3.
    Unchecked lines: 1-2,4

    """
  with_tool(() => {
    expect run_command("--class 12", input: input) == below_class("12.00", stdout)
  })
}

test "a run that isn't settled prints no check" with scenarios {
  with_tool(() => {
    expect run_command("--class 3 --no-fold --limit 0", input: open_loop)
      == at_limit(unadjusted_open_loop)
  })
}

test "the check follows the usual output, and is the same however far off the heights are"
    with scenarios {
  options = "{each("", "--no-fold")} {each("", "--tolerance 1000000000000")} --threads {each(1, 3)}"
  with_tool(() => {
    check = run_command("--class 3", input: misread_dike).stdout.cut_text("\nClass").1 else ""
    usual = run_command(options, input: misread_dike).stdout
    expect run_command("{options} --class 3", input: misread_dike)
      == below_class("3.00", "{usual}\nClass{check}")
  })
}

test "the legs of a failing loop can't be told apart, so the earliest is the suspect"
    with scenarios {
  stdout = """
    Settled: every imbalance is within 10 pm, and no correction is in transit.

    marker  height (m)
    A          1.00000  fixed
    B          1.49850
    C          1.74550
    S          0.54550
    T          0.64560

    Measurements that fit worst:
    line  from  to  measured (m)  misfit (mm)  mm/sqrt(km)
       3  B     C        0.25000         3.00         2.12
       2  A     B        0.50000         1.50         1.50

    Class 2.99 mm/sqrt(km): FAILED. Records checked: 5 of 7.
    line  suspect    gap (mm)  loop (km)  score  look at lines
       2  level A B      6.00      4.000   3.00  2-4
    Unchecked lines: 1,5

    """
  with_tool(() => {
    expect run_command("--class 2.99 --worst 2 --no-fold", input: loop_with_spur)
      == below_class("2.99", stdout)
  })
}

test "a sunken benchmark is the suspect, and doesn't move" with scenarios {
  input = """
    # N has sunk since its height was published.
    benchmark N 3.020
    benchmark E 2.000
    benchmark S 1.000
    benchmark W 4.000
    level N E -1.0004 1000
    level E S -0.9997 1200
    level S W 3.0002 900
    level W N -1.0003 1100
    level N H -0.5001 700
    level E H 0.5003 600
    level S H 1.4998 800
    level W H -1.5002 500

    """
  stdout = """
    Settled: every imbalance is within 10 pm, and no correction is in transit.

    marker  height (m)
    N          3.02000  fixed
    E          2.00000  fixed
    S          1.00000  fixed
    W          4.00000  fixed
    H          2.50446

    Measurements that fit worst:
    line  from  to  measured (m)  misfit (mm)  mm/sqrt(km)
       6  N     E       -1.00040        19.60        19.60
       9  W     N       -1.00030       -20.30        19.36

    Class 3.00 mm/sqrt(km): FAILED. Records checked: 12 of 12.
    line  suspect      gap (mm)  loop (km)  score  look at lines
       2  benchmark N     19.93      0.332  34.62  2

    """
  with_tool(() => {
    expect run_command("--class 3 --worst 2 --threads 2", input: input)
      == below_class("3.00", stdout)
  })
}

test "two blunders are found one at a time" with scenarios {
  stdout = """
    Settled: every imbalance is within 10 pm, and no correction is in transit.

    marker  height (m)
    C0         5.00000  fixed
    C3         5.30000  fixed
    C1         5.09620
    C2         5.20466
    T0         1.99992
    T1         2.09646
    T2         2.20451
    T3         2.30013
    P          2.70223

    Measurements that fit worst:
    line  from  to  measured (m)  misfit (mm)  mm/sqrt(km)
       5  C1    C2       0.12510        16.64        16.64
      17  P     T3      -0.40610        -4.00         8.94
       9  T1    T2       0.09980        -8.24         8.24

    Class 3.00 mm/sqrt(km): FAILED. Records checked: 15 of 15.
    line  suspect      gap (mm)  loop (km)  score  look at lines
       5  level C1 C2     25.47      1.531  20.59  5
      17  level P T3      -6.00      0.300  10.95  17

    """
  with_tool(() => {
    expect run_command("--class 3 --worst 3", input: misread_dike) == below_class("3.00", stdout)
  })
}

test "a record without which the suspect wouldn't fail is one to look at" with scenarios {
  input = """
    benchmark A 0
    level A B 1.0000 100
    level B C 1.0001 100
    level A C 2.0120 100
    level B D 0.5000 100
    level D C 0.5002 100
    level A B 1.0030 9000
    benchmark Z 7
    level Z Y 0.2500 400
    level Y Z -0.2504 400

    """
  stdout = """
    Settled: every imbalance is within 10 pm, and no correction is in transit.

    marker  height (m)
    A          0.00000  fixed
    B          1.00444
    C          2.00754
    D          1.50589
    Z          7.00000  fixed
    Y          7.25020

    Measurements that fit worst:
    line  from  to  measured (m)  misfit (mm)  mm/sqrt(km)
       4  A     C        2.01200         4.46        14.09
       2  A     B        1.00000        -4.44        14.04

    Class 3.00 mm/sqrt(km): FAILED. Records checked: 8 of 10.
    line  suspect    gap (mm)  loop (km)  score  look at lines
       4  level A C     11.83      0.266  22.96  2,4
    Unchecked lines: 1,8

    """
  with_tool(() => {
    expect run_command("--class 3 --worst 2", input: input) == below_class("3.00", stdout)
  })
}

test "--worst cuts the list of suspects short" with scenarios {
  stdout = """
    Settled: every imbalance is within 10 pm, and no correction is in transit.

    marker  height (m)
    C0         5.00000  fixed
    C3         5.30000  fixed
    C1         5.09620
    C2         5.20466
    T0         1.99992
    T1         2.09646
    T2         2.20451
    T3         2.30013
    P          2.70223

    Measurements that fit worst:
    line  from  to  measured (m)  misfit (mm)  mm/sqrt(km)
       5  C1    C2       0.12510        16.64        16.64

    Class 3.00 mm/sqrt(km): FAILED. Records checked: 15 of 15.
    line  suspect      gap (mm)  loop (km)  score  look at lines
       5  level C1 C2     25.47      1.531  20.59  5
    More records fail.

    """
  with_tool(() => {
    expect run_command("--class 3 --worst 1", input: misread_dike) == below_class("3.00", stdout)
  })
}

test "--worst 0 still says that records fail" with scenarios {
  with_tool(() => {
    result = run_command("--class 3 --worst 0", input: misread_dike)
    expect result.exit_code == 4
    expect result.stdout.ends_with(
      "\n\nClass 3.00 mm/sqrt(km): FAILED. Records checked: 15 of 15.\nMore records fail.\n"
    )
  })
}

test "the check is the same whatever the earlier heights are" (heights: [i16?; 8]) with scenarios {
  var saved = "marker height (m)\n"
  for at, name in ["C0", "C1", "C2", "C3", "T0", "T1", "T2", "P"] {
    if heights[at] is some(height) { saved.add("{name} {height}\n") }
  }

  // With this tolerance, a run is settled wherever it starts.
  options = each("", "--no-fold --limit 0 --tolerance 1000000000000000000")
  with_tool(() => {
    check = run_command("--class 3", input: misread_dike).stdout.cut_text("\nClass").1
    result = run_from(saved, "--class 3 {options}", misread_dike)
    expect result.exit_code == 4 and result.stdout.cut_text("\nClass").1 == check
  })
}
