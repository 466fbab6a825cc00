// The two commands that print a file for the others to read.
import server/scenarios { CommandResult, run_command }
import /src/chip
import /src/main { with_tool }

test "compare reads what sample prints" with scenarios {
  with_tool(() => {
    result = run_command("compare", input: run_command("sample --minutes 1 --seed 5").stdout)
    expect result.exit_code == 0 and result.stdout.count(" 60.000 ") == 7
  })
}

test "sample follows its seed" with scenarios {
  with_tool(() => {
    expect run_command("sample --minutes 1 --seed 5") != run_command("sample --minutes 1 --seed 6")
  })
}

test "a seed always gives the same sample" with scenarios {
  stdout = """
    # TIME TASK WORK [x COUNT every GAP]
    15s autosave 1119us x 221 every 8ms
    45s autosave 1769us x 265 every 8ms
    0ms stroke:smudge 1614us x 107 every 4ms
    1028ms stroke:smudge 1491us x 101 every 4ms
    1897ms stroke:smudge 1825us x 221 every 4ms
    3215ms stroke:smudge 2106us x 131 every 4ms
    4194ms stroke:smudge 1579us x 122 every 4ms
    4791ms stroke:smudge 2176us x 161 every 4ms
    5965ms stroke:smudge 1404us x 48 every 4ms
    6520ms stroke:smudge 2088us x 177 every 4ms
    7489ms stroke:smudge 2035us x 110 every 4ms
    8302ms stroke:smudge 1860us x 107 every 4ms
    9139ms stroke:smudge 1526us x 154 every 4ms
    10001ms stroke:smudge 1860us x 122 every 4ms
    10643ms stroke:smudge 2263us x 72 every 4ms
    12052ms stroke:flat 510us x 153 every 4ms
    13137ms stroke:flat 727us x 155 every 4ms
    14057ms stroke:flat 529us x 209 every 4ms
    17098ms fill 50ms
    17629ms fill 80ms
    18643ms fill 73ms
    19841ms fill 94ms
    20364ms fill 43ms
    22701ms stroke:flat 576us x 22 every 4ms
    23388ms stroke:flat 690us x 148 every 4ms
    24349ms stroke:flat 641us x 115 every 4ms
    24944ms stroke:flat 738us x 89 every 4ms
    25739ms stroke:flat 925us x 216 every 4ms
    26728ms stroke:flat 852us x 75 every 4ms
    27362ms stroke:flat 779us x 96 every 4ms
    27915ms stroke:flat 600us x 167 every 4ms
    29023ms stroke:flat 568us x 240 every 4ms
    30193ms stroke:flat 950us x 195 every 4ms
    31502ms stroke:flat 1047us x 96 every 4ms
    32079ms stroke:flat 649us x 91 every 4ms
    32744ms stroke:flat 803us x 117 every 4ms
    33424ms stroke:flat 1047us x 112 every 4ms
    36621ms stroke:flat 279us x 51 every 4ms
    37130ms stroke:flat 286us x 89 every 4ms
    37620ms stroke:flat 322us x 55 every 4ms
    38054ms stroke:flat 483us x 94 every 4ms
    38638ms stroke:flat 396us x 135 every 4ms
    39598ms stroke:flat 463us x 207 every 4ms
    40897ms stroke:flat 337us x 52 every 4ms
    41593ms stroke:flat 455us x 75 every 4ms
    42205ms stroke:flat 455us x 164 every 4ms
    42957ms stroke:flat 345us x 58 every 4ms
    43316ms stroke:flat 314us x 133 every 4ms
    44114ms stroke:flat 282us x 59 every 4ms
    44536ms stroke:flat 322us x 165 every 4ms
    45477ms stroke:flat 275us x 81 every 4ms
    47255ms stroke:ink 277us x 178 every 4ms
    48147ms stroke:ink 228us x 124 every 4ms
    48750ms stroke:ink 192us x 118 every 4ms
    49533ms stroke:ink 170us x 28 every 4ms
    49853ms stroke:ink 161us x 31 every 4ms
    50222ms stroke:ink 268us x 206 every 4ms
    51517ms stroke:ink 159us x 90 every 4ms
    1m end

    """

  with_tool(() => {
    expect run_command("sample --minutes 1 --seed 5") == CommandResult { stdout }
  })
}

test "chip prints the built-in chip" with scenarios {
  with_tool(() => {
    expect run_command("chip") == CommandResult { stdout: chip.built_in }
  })
}
