import ./group { Group, Seat }
import ./singer { Singer }

// Five contented singers with nothing between them. In 1962 their ranges are 55 to 77, 58 to 80,
// 52 to 74, 43 to 65 and 38 to 60.
pub fn quintet() -> Group {
  Group {
    name: "The Examples",
    singers: [
      Singer { name: "Mae", voice: :mezzo },
      Singer { name: "Sue", voice: :soprano },
      Singer { name: "Ada", voice: :alto },
      Singer { name: "Barry", voice: :baritone },
      Singer { name: "Bo", voice: :bass },
    ],
  }
}

pub fn without(gone: [Seat]) -> Group {
  var group = quintet()
  for seat in gone { group.singers[seat].absence = "left in 1969" }
  group
}
