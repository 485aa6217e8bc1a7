// The storybook's rampages. The yards were drawn by hand, and the steps were picked from the
// inventor's. plan.stet says what the marks mean.
import ./plan
import ./rampage { Rampage }
import ./story { Recording }
import ./yard { Yard }

pub data Chapter { title: Text, blurb: Text, par: Int, plan: List<Text>, steps: Text }

pub fn Chapter.yard(self) -> Yard {
  plan.read_yard(@plan.join("\n")) else panic("a chapter's plan can't be read")
}

pub fn Chapter.rampage(self) -> Rampage {
  steps = plan.read_steps(@steps) else panic("a chapter's steps can't be read")
  recording = Recording { start: @yard(), steps }
  Rampage.checked(recording, @par) else panic("a chapter has no repair in par")
}

pub const chapters: List<Chapter> = [
  Chapter {
    title: "The Weigh-In",
    blurb: "Somewhere before the first crack is a wrong step. Press its scissors to strike it.",
    par: 1,
    plan: [
      "T . . . . e .",
      ". . H . . . .",
      ". S . . H . e",
      ". . . e . . .",
      "W . . . . . T",
    ],
    steps: "DLRUUR RRURDL DDRURD DLDLLU UUULDD",
  },
  Chapter {
    title: "Kick the Bucket",
    blurb: "A kicked bucket rolls until it meets something, and eggs don't stop it.",
    par: 1,
    plan: [
      ". . e . . . T",
      ". . . . b . .",
      "e . b . . . .",
      ". . . S . b .",
      "T . . . e . W",
    ],
    steps: "URULUR DRDRLD LDRUUL DULULL UDDRRD",
  },
  Chapter {
    title: "Mind the Gate",
    blurb: "A gate swings round its post, and sweeps the corner as it goes.",
    par: 1,
    plan: [
      ". . . . . . e",
      ". + = . . = .",
      ". . . S . + .",
      "e . . . . . .",
      "T . H . e . W",
    ],
    steps: "LUULLD DRDDRU RRUURU RDLLDD DLUURD",
  },
  Chapter {
    title: "Hay Fever",
    blurb: "This one takes two strikes. Mend the first smash, and then find the next.",
    par: 2,
    plan: [
      "e . . . . . T",
      ". . H . H . .",
      ". H . . . . e",
      ". . . S H . .",
      "W . e . . . .",
    ],
    steps: "DRURRU LLLDRU UULLLD LDRRRR UULLDD",
  },
  Chapter {
    title: "Beyond the Pail",
    blurb: "A bucket that's left somewhere new is in somebody's way later.",
    par: 2,
    plan: [
      "T . . . . . e",
      ". b . . b . .",
      ". . . H . . .",
      "e . b . . S .",
      ". . . e . . W",
    ],
    steps: "DLRLUL URULDR LDLDLL DRUUUR URRRDD",
  },
  Chapter {
    title: "The Orchard",
    blurb: "A bump into a tree can put a wandering piglet back on its old course.",
    par: 2,
    plan: [
      ". . . e . . .",
      ". T . . . T .",
      ". . b S H . .",
      ". T . . . = e",
      "e . . . . + .",
    ],
    steps: "DRUULD LDLRDR URRRUU ULURLD DLLULD",
  },
  Chapter {
    title: "Turnstiles",
    blurb: "Three gates, and three steps that should never have been taken.",
    par: 3,
    plan: [
      "T . . e . . .",
      ". + = . . . .",
      ". . . S = + e",
      "e . = . . . .",
      ". . + . e . W",
    ],
    steps: "URDLDL LLURRR URULRD RDLURD RDLLDL",
  },
  Chapter {
    title: "Market Day",
    blurb: "Everything has been put out, and nothing has been tied down.",
    par: 3,
    plan: [
      ". e . . . . W",
      ". . . H . b .",
      ". b . . . . e",
      ". . S . = H .",
      "e . . . + . T",
    ],
    steps: "LLUDUR DDRRDU LULUUR RDRURD RDLLLL",
  },
  Chapter {
    title: "Enter the Goose",
    blurb: "The goose waddles once a turn, even when the piglet bumps. A struck step takes no turn.",
    par: 1,
    plan: [
      "T . . . . e .",
      ". > . . . . .",
      ". . . S . b .",
      "e . H . . . .",
      ". . . . e . W",
    ],
    steps: "DDLUUL URURDR ULDDRR LDDULL LULRRU",
  },
  Chapter {
    title: "Wild Goose Chase",
    blurb: "Every strike changes where the goose will be when the piglet gets there.",
    par: 2,
    plan: [
      ". e . . v . T",
      ". . b . . . .",
      ". . . S . H e",
      ". H . . . . .",
      "W . . e . . .",
    ],
    steps: "LLLDRR DLURRL RDRLRU RULLUL ULLDRR",
  },
  Chapter {
    title: "Sauce for the Gander",
    blurb: "Two geese, and neither of them has ever given way to anyone.",
    par: 3,
    plan: [
      ". . v . e . T",
      "e . . . . b .",
      ". H . S . . .",
      ". . . . . . <",
      "T . . . . e .",
    ],
    steps: "DDLLUL UURDRU RLRURD UDDLLU LRURDD",
  },
  Chapter {
    title: "The Whole Hog",
    blurb: "Bales, buckets, a gate and a goose. Four steps have to go.",
    par: 4,
    plan: [
      ". . e . . . T",
      ". b . . = + .",
      ". . . S . . e",
      "e . H . b . .",
      "W . . e . . <",
    ],
    steps: "DRUULU LDLDLD LURUDD RDRDLU DRDLUR",
  },
]
