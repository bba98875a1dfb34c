// Reverberation, after Schroeder: a few echoes that feed on themselves, blurred together.

type Echo { samples: List<F64>, at: Int = 0, dulled: F64 = 0.0 }

fn Echo.new(seconds: F64, rate: F64) -> Echo {
  Echo { samples: List.filled((seconds * rate).to_int_clamped(1, 100_000), 0.0) }
}

fn Echo.put(edit self, sample: F64) {
  @samples[@at] = sample
  @at = if @at + 1 == @samples.size { 0 } else { @at + 1 }
}

fn Echo.repeat(edit self, input: F64) -> F64 {
  output = @samples[@at]
  @dulled += (output - @dulled) * 0.55
  @put(input + @dulled * 0.78)
  output
}

fn Echo.blur(edit self, input: F64) -> F64 {
  delayed = @samples[@at]
  stored = input + delayed * 0.5
  @put(stored)
  delayed - stored * 0.5
}

pub type Hall { echoes: List<Echo>, blurs: List<Echo> }

// The two ears get halls of slightly different sizes, which makes the sound wide.
pub fn Hall.new(size: F64, rate: F64) -> Hall {
  Hall {
    echoes: [0.0253, 0.0290, 0.0322, 0.0353, 0.0411].map(seconds => Echo(seconds * size, rate)),
    blurs: [0.0126, 0.0077, 0.0051].map(seconds => Echo(seconds * size, rate)),
  }
}

pub fn Hall.pass(edit self, input: F64) -> F64 {
  var sound = 0.0
  for edit echo in @echoes { sound += echo.repeat(input) }
  for edit echo in @blurs { sound = echo.blur(sound) }
  sound * 0.075
}
