// The first game that README.md shows. If one of these changes, change the other too.
import server/scenarios
import ../weather { Day, Sky }
import ./helpers { look, send, with_weather }

const example = [
  "join yazd ann", "invite zal easy", "start", "water 1 2", "wall 1", "wall 1", "cut 1 c",
]

fn play_example() {
  for line in example { expect not send("ann", line).contains("Sorry.") }
}

test "the example's commands work whatever the first day's weather" with scenarios {
  day = Day { flow: each(3, 4, 5), sky: each(Sky.all), frost: each(1..=6) }
  with_weather(
    year => year.days[0] == day,
    () => {
      play_example()
      expect look("ann").count("[ann30]") == 2
    },
  )
}

test "in the weather that it shows, the example leads to its last board" with scenarios {
  day = Day { flow: 4, sky: :clear, frost: 3 }
  with_weather(
    year => year.days[0] == day and year.days[1] is Day { flow: 5, sky: :hazy, .. },
    () => {
      play_example()
      expect look("ann").trim() == """
        Day 2 of 5. Channel: 10 of 10 measures left. Tonight: hazy.
          Wall  Ponds                                 Freezes (in 6) at depth 1 2 3 4
          [##]  1: dry             2: dry                                     6 6 6 4
          [#.]  3: dry             4: dry                                     6 6 4 2

          |              [ann30]              |
          |[zal30]       [ann30]              |
          |[zal30][zal30][zal30][zal30][zal30]|
          +-----------------------------------+
              a      b      c      d      e
        Workers: ann 2, zal 1
        Your turn, ann.
          water POND DEPTH | wall POND | cut POND COLUMN... | straw COLUMN | pass
        """
    },
  )
}
