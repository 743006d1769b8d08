import ./balance
import ./samples { rod, shape, stocked }

fn places(studio: Studio) -> Set<Text> {
  Set.of(studio.all().map(placed => match placed.spot {
    :ceiling => "{placed.piece.name} ceiling"
    :pile => "{placed.piece.name} pile"
    :rod(holder, at) => "{placed.piece.name} {holder} {at}"
  }))
}

test "a shape goes from the pile to a rod" {
  var studio = stocked()
  studio.move("Fin", :rod("Arm", 80))
  expect places(studio).difference(places(stocked())) == Set.of(["Fin Arm 80"])
  expect balance.load(studio.get("Top").piece) == 174 + 7
}

test "a rod is taken down with all that hangs from it" {
  var studio = stocked()
  studio.move("Arm", :pile)
  expect places(studio).difference(places(stocked())) == Set.of(["Arm pile"])
  expect balance.load(studio.get("Top").piece) == 130
}

test "two pieces trade places" {
  var studio = stocked()
  studio.swap("Sun", "Star")
  studio.swap("Top", "Fin")
  expect places(studio).difference(places(stocked()))
    == Set.of(["Sun Arm 200", "Star Top 0", "Top pile", "Fin ceiling"])
}

test "a changed piece keeps its place in the pile" {
  var studio = stocked()
  studio.replace("Fin", shape("Wing"))
  expect studio.pile.map(piece => piece.name) == ["Wing", "Spare"]
}

test "what can't be built is refused" {
  var studio = stocked()
  expect studio.move("Top", :rod("Arm", 0)) fails :hangs_below("Arm", "Top")
  expect studio.move("Arm", :rod("Arm", 0)) fails :hangs_below("Arm", "Arm")
  expect studio.swap("Top", "Star") fails :hangs_below("Star", "Top")
  expect studio.move("Fin", :rod("Sun", 0)) fails :no_such_rod("Sun")
  expect studio.move("Fin", :rod("Arm", 201)) fails :past_end("Arm", 200)
  expect studio.move("Fin", :ceiling) fails :ceiling_taken("Top")
  expect studio.add(rod("New", 10, [(0, shape("Moon"))]), :pile) fails :name_taken("Moon")
  expect studio.add(rod("New", 10, [(0, shape("New"))]), :pile) fails :name_taken("New")
  expect studio.replace("Fin", shape("Moon")) fails :name_taken("Moon")
  expect studio.add(shape(each("", " Fin", "a\nb", "\x1b[2J")), :pile) fails :bad_name
  expect studio == stocked()
}

table Name | text: Str {
  top      | "Top"
  arm      | "Arm"
  spare    | "Spare"
  sun      | "Sun"
  moon     | "Moon"
  fin      | "Fin"
}

type Step = hang(Name, Name, u8) | to_ceiling(Name) | to_pile(Name) | swap(Name, Name)

fn inventory(studio: Studio) -> List<(Text, Int, Int)> {
  studio.all()
    .map(placed => (placed.piece.name, placed.piece.grams(), Int(placed.piece.string)))
    .sorted()
}

test "no rearranging loses, doubles or alters a piece, and a refusal changes nothing" (
  steps: List<Step>,
) {
  var studio = stocked()
  for step in steps {
    before = copy studio
    {
      match step {
        :hang(name, holder, at) => studio.move(name.text, :rod(holder.text, at))
        :to_ceiling(name) => studio.move(name.text, :ceiling)
        :to_pile(name) => studio.move(name.text, :pile)
        :swap(one, other) => studio.swap(one.text, other.text)
      }
    } catch _ {
      expect studio == before
    }

    expect inventory(studio) == inventory(stocked())
  }
}

fn is_at_or_below(model: Map<Text, Spot>, lower: Str, upper: Str) -> Bool {
  lower == upper or (model[lower] is :rod(holder, _) and is_at_or_below(model, holder, upper))
}

fn can_be_built(model: Map<Text, Spot>, step: Step) -> Bool {
  match step {
    :hang(name, holder, at) => stocked().get(holder.text).piece.body is :rod(body)
      and at <= body.length
      and not is_at_or_below(model, holder.text, name.text)
    :to_ceiling(name) => model.all((other, spot) => other == name.text or spot is not :ceiling)
    :to_pile(_) => true
    :swap(one, other) => one == other
      or not (is_at_or_below(model, one.text, other.text)
        or is_at_or_below(model, other.text, one.text))
  }
}

test "a piece goes where it's sent if that can be built, and no other moves" (steps: List<Step>) {
  var studio = stocked(), model = Map.of(studio.all(), each => (each.piece.name, each.spot))
  for step in steps {
    (name, spot): (Text, Spot) = match step {
      :hang(piece, holder, at) => (piece.text, :rod(holder.text, at))
      :to_ceiling(piece) => (piece.text, :ceiling)
      :to_pile(piece) => (piece.text, :pile)
      :swap(one, other) => (one.text, model[other.text])
    }

    {
      if step is :swap(_, other) { studio.swap(name, other.text) } else { studio.move(name, spot) }
    } catch _ {
      expect not can_be_built(model, step)
      continue
    }

    expect can_be_built(model, step)
    if step is :swap(_, other) { model[other.text] = model[name] }
    model[name] = spot
    expect Map.of(studio.all(), each => (each.piece.name, each.spot)) == model
  }
}

test "a rod that's deep in the pile can be added to and taken from" {
  var studio = stocked()
  studio.move("Top", :pile)
  studio.move("Fin", :rod("Arm", 200))
  studio.move("Moon", :ceiling)
  expect places(studio).difference(places(stocked()))
    == Set.of(["Top pile", "Fin Arm 200", "Moon ceiling"])
}
