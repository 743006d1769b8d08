// A mobile to look at and play with.
import ./pieces { Hanger, Length, Piece, Rod, Shape }
import ./studio { Studio }

pub fn stocked_studio() -> Studio {
  var stocked = Studio.new()
  {
    stocked.add(mobile(), :ceiling)
    stocked.add(
      shape("Sail", 100, Shape { grams: 95, width: 170, height: 150, form: :triangle }),
      :pile,
    )
    stocked.add(shape("Tile", 100, Shape { grams: 40, width: 80, height: 80, form: :block }), :pile)
  } catch refusal {
    panic("the example is sound, but {refusal.message()}")
  }

  stocked
}

fn mobile() -> Piece {
  sun = shape("Sun", 120, Shape { grams: 210, width: 200, height: 200 })
  moon = shape("Moon", 90, Shape { grams: 75, width: 140, height: 170, form: :crescent })
  star = shape("Star", 70, Shape { grams: 30, width: 130, height: 130, form: :star })
  leaf = shape("Leaf", 150, Shape { grams: 18, width: 80, height: 170, form: :leaf })
  twig = rod("Twig", 260, 230, star, leaf)
  rod("Beam", 680, 100, sun, rod("Bough", 440, 110, moon, twig))
}

fn shape(name: Str, string: Length, measured: Shape) -> Piece {
  Piece { name, string, body: :shape(measured) }
}

// A rod of 2 mm steel, with a piece at each end.
fn rod(name: Str, length: Length, string: Length, take left: Piece, take right: Piece) -> Piece {
  hangers = [Hanger { at: 0, piece: left }, Hanger { at: length, piece: right }]
  Piece { name, string, body: :rod(Rod { length, wire: 25, hangers }) }
}
