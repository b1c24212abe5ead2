import ./life/lagoon
import ./rules/loyalty { Mind }
import ./rules/rating { Temperament }

const night: F32 = 0.9

// Fish 0 is friendly and timid, and shares Old Thicket's 5,600 units of coral with 100 others. It
// also remembers Lone Rock, which is bare, empty and calm.
fn unsettled(alarm: Int, days_left: loyalty.Days = 7, hour: F32 = night) -> Lagoon {
  temperament = Temperament { sociability: 2, timidity: 3 }
  var minds = List.filled_by(420, id => Mind {
    home: if id <= 100 { 0 } else { 1 },
    temperament,
    loyalty: 30,
  })

  minds[0].memory[3] = days_left
  lagoon.stage(minds, [5600], [alarm], hour)
}

fn rows(card: Dossier) -> List<Text> {
  card.opinions.map(opinion => "{opinion.name}: {opinion.rating}")
}

test "at night the card rates a shelter by the alarm that it will have at dawn" {
  expect rows(Dossier.of(unsettled(30), 0)) == ["Lone Rock: 24", "Old Thicket: -3"]
}
