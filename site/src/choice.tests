expect Choice.named("1") == some(:chapter(0)) and Choice.named("12") == some(:chapter(11))
expect Choice.named(each("", "0", "13", "-1", "pig")) is none
expect Choice.chapter(4).name() == "5"

expect Choice.named(Choice.wild(3, 4711).name()) == some(:wild(3, 4711))
expect Choice.named(each("0-1", "5-1", "2-", "2--1", "2-1000000", "2-x")) is none
