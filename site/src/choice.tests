expect Choice.named("1") == some(:chapter(0)) and Choice.named("12") == some(:chapter(11))
expect Choice.named(each("", "0", "13", "-1", "pig")) is none
expect Choice.chapter(4).name() == "5"
