// Sizes a media player that has four optional components.
import flagsize { Build, Conflict, Flags, Interaction, find_suspects, fit, fit_with }

const components = 4
const audio = 0
const video = 1
const subtitles = 2
const casting = 3

fn main() {
  var measured: List<Build> = [
    Build { flags: Flags {}, bytes: 400_000 },
    Build { flags: Flags.of([audio]), bytes: 520_000 },
    Build { flags: Flags.of([video, subtitles]), bytes: 1_330_000 },
  ]

  // This one was never built, and neither video's cost nor subtitles' is known alone.
  model = fit(components, measured)
  player = Flags.of([audio, video, subtitles])
  Console.print("{player}: {model.size_of(player)}")

  // A refusal names a build to measure. Here we suppose that it came to 475,000 bytes.
  speaker = Flags.of([audio, casting])
  match model.size_of(speaker) {
    :size(bytes) => Console.print("{speaker}: {bytes} bytes")
    :impossible(bytes) =>
      Console.print("{speaker}: the sizes aren't additive, as they give {bytes}")
    :measure(missing) => {
      Console.print("{speaker}: measure {missing} first")
      measured.push(Build { flags: missing, bytes: 475_000 })
      Console.print("{speaker}: {fit(components, measured).size_of(speaker)}")
    }
  }

  // The real build turns out smaller, because audio and casting share a codec.
  measured.push(Build { flags: speaker, bytes: 580_000 })
  _ = fit(components, measured) catch Conflict(conflict) { Console.print("{conflict}") }

  // The suspects say which two it could be. Declaring a pair gives it a cost of its own.
  for pair in find_suspects(components, measured) {
    interaction = Interaction.joint(pair)
    mended = fit_with(components, measured, [interaction])
    if mended.cost_of_interaction(interaction) is some(cost) {
      Console.print("{pair} is a suspect, and as a joint interaction it costs {cost} bytes")
    }

    everything = Flags.of([audio, video, subtitles, casting])
    Console.print("{everything}: {mended.size_of(everything)}")
  }
}
