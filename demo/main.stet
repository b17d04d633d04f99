// Chooses how to watch a film, for someone who wants subtitles only when the audio is foreign, and
// a large screen only when there are subtitles to read.

import preferences { Configuration, Preferences, Row, Step, Table }

fn viewer() -> Preferences {
  Preferences.new([
    Table {
      option: "audio",
      values: ["native", "foreign"],
      rows: [Row { ranking: ["native", "foreign"] }],
    },
    Table {
      option: "subtitles",
      values: ["on", "off"],
      depends_on: ["audio"],
      rows: [
        Row { when: ["foreign"], ranking: ["on", "off"] },
        Row { when: ["native"], ranking: ["off", "on"] },
      ],
    },
    Table {
      option: "screen",
      values: ["phone", "television"],
      depends_on: ["subtitles"],
      rows: [
        Row { when: ["on"], ranking: ["television", "phone"] },
        Row { when: ["off"], ranking: ["phone", "television"] },
      ],
    },
  ])
}

fn showing(audio: Str, subtitles: Str, screen: Str) -> Configuration {
  Map.of_pairs([("audio", audio), ("subtitles", subtitles), ("screen", screen)])
}

fn describe(configuration: Configuration) -> Text {
  configuration.map((option, value) => "{option}={value}").join(" ")
}

fn print_chain(verdict: Str, chain: [Step]) {
  Console.print("  {verdict}")
  for step in chain { Console.print("    {step}") }
}

fn explain(viewer: Preferences, first: Configuration, second: Configuration, budget: Int) {
  Console.print("Comparing {describe(first)}\n     with {describe(second)}, in {budget} tries:")
  match viewer.compare(first, second, budget) {
    :better(chain) => print_chain("The first is better. From the second, improve:", chain)
    :worse(chain) => print_chain("The second is better. From the first, improve:", chain)
    :same => Console.print("  They're the same.")
    :incomparable => Console.print("  The tables don't prefer either.")
    :undecided => Console.print("  That's too few to tell.")
  }
}

fn main() {
  tastes = viewer()
  best = tastes.complete(Map.of_pairs([("audio", "foreign")]))
  Console.print("For a foreign film: {describe(best)}")

  on_the_train = showing("foreign", "on", "phone")
  at_home = showing("native", "off", "television")
  in_the_bar = showing("native", "on", "phone")
  Console.print("In order:")
  for candidate in tastes.order([on_the_train, best, in_the_bar, at_home]) {
    Console.print("  {describe(candidate)}")
  }

  explain(tastes, at_home, on_the_train, 100)
  explain(tastes, at_home, on_the_train, 2)
  explain(tastes, in_the_bar, best, 100)
}
