// These tests give the whole command names that may look alike.
import server/scenarios { CommandResult, run_command }
import ./main { refusal, run_from, with_tool }

test "an invisible character doesn't make a second marker" with scenarios {
  with_tool(() => {
    expect run_command(
      "",
      input: "benchmark A 0\nlevel A B 1\nlevel B\u{a0} C 1\nlevel C A -2.030\n",
    ) == refusal("line 3: a name can't hold an invisible character")
    expect run_command(
      "",
      input: "benchmark A 0\nlevel A B 1\nlevel B C 1\nbenchmark \u{200b}B 1.02\n",
    ) == refusal("line 4: a name can't hold an invisible character")
  })
}

test "a direction mark doesn't make a second marker, or one that --start can't find"
    with scenarios {
  with_tool(() => {
    expect run_command(
      "",
      input: "benchmark A 0\nlevel A B 1\nlevel B\u{61c} C 1\nlevel C A -2.03\n",
    ) == refusal("line 3: a name can't hold an invisible character")
    expect run_from(
      "marker height (m)\nA 0\n\u{2068}B\u{2069} 1.05\n",
      "",
      "benchmark A 0\nlevel A B 1\n",
    ) == refusal("\"old.txt\": line 3: a name can't hold an invisible character")
  })
}

test "a name may have an accent, and a comment an invisible character" with scenarios {
  input = """
    benchmark Café 1.5  # 10\u{a0}km from the sluice
    level Café B 1.000 500
    level B Café -1.004 1500

    """
  stdout = """
    Settled: every imbalance is within 10 pm, and no correction is in transit.

    marker  height (m)
    Café       1.50000  fixed
    B          2.50100

    Measurements that fit worst:
    line  from  to    measured (m)  misfit (mm)  mm/sqrt(km)
       3  B     Café      -1.00400        -3.00         2.45
       2  Café  B          1.00000        -1.00         1.41

    """
  with_tool(() => {
    expect run_command("--fold-lines", input: input) == CommandResult { stdout }
  })
}

test "a name may have a superscript, and a comment a direction mark" with scenarios {
  input = """
    benchmark A 0  # \u{2068}pasted\u{2069} \u{61c}\u{fe0f}
    level A B⁰ 1
    level B⁰ C 1
    level C A -2.03

    """
  stdout = """
    Settled: every imbalance is within 10 pm, and no correction is in transit.

    marker  height (m)
    A          0.00000  fixed
    B⁰         1.01000
    C          2.02000

    Measurements that fit worst:
    line  from  to  measured (m)  misfit (mm)  mm/sqrt(km)
       2  A     B⁰       1.00000       -10.00        10.00

    """
  with_tool(() => {
    expect run_command("--worst 1", input: input) == CommandResult { stdout }
  })
}
