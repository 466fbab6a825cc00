import ./lines { refusal }

const header = "battery 10 mWh\nbase 5 mW\n"
const one_cluster = "cluster a 2 cores idle 3 mW\nspeed 100 busy 9 mW\n"

test "a chip is read, past comments, blank lines and CR LF" {
  levels: List<Level> = [Level { speed: 100, busy_power: 9 }, Level { speed: 1024, busy_power: 50 }]
  expect parse("\u{feff}# mine\r\n\r\n{header}{one_cluster}  speed 1024 busy 50 mW # top") == Chip {
    battery_milliwatt_hours: 10,
    base_power: 5,
    clusters: [Cluster { name: "a", core_count: 2, idle_power: 3, levels }],
  }
}

test "the built-in chip has four little cores and two big ones" {
  expect parse(built_in).clusters.map(each => "{each.core_count} {each.name}")
    == ["4 little", "2 big"]
}

test "a chip that lacks a part is refused" {
  expect refusal(parse, header) == "0: the chip has no cluster"
  expect refusal(parse, "{header}cluster a 1 core idle 0 mW") == "0: cluster a has no speed"
  expect refusal(parse, "base 5 mW\n{one_cluster}") == "0: the chip has no battery line"
  expect refusal(parse, "battery 5 mWh\n{one_cluster}") == "0: the chip has no base line"
}

test "a bad line is refused, with its number" {
  after = "{header}{one_cluster}"
  expect refusal(parse, "speed 1 busy 1 mW") == "1: a speed must follow its cluster"
  expect refusal(parse, "{after}base 5 mW") == "5: the base power is given twice"
  expect refusal(parse, "{after}battery 5 mWh") == "5: the battery is given twice"
  expect refusal(parse, "{after}{one_cluster}") == "5: there's already a cluster called a"
  expect refusal(parse, "{after}speed 100 busy 9 mW")
    == "5: a cluster's speeds must go from slowest to fastest"
  expect refusal(parse, "{after}speed 1025 busy 9 mW")
    == "5: the speed must be a whole number from 1 to 1024, not \"1025\""
  expect refusal(parse, "{after}speed 200 busy 2 mW")
    == "5: the busy power must be a whole number from 3 to 1000000, not \"2\""
  expect refusal(parse, "cluster b 0 cores idle 1 mW")
    == "1: the number of cores must be a whole number from 1 to 1024, not \"0\""
  expect refusal(parse, "cluster b.1 1 core idle 1 mW")
    == "1: a name is made of A to Z, digits, - and _, not \"b.1\""
  expect refusal(parse, "base 5 W") == "1: expected a line like those that `biglittle chip` prints"
}
