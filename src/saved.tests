import ./samples { Seed, random_mobile, rod, shape, stocked, studio_with }

const two_pieces = """
  \{"pieces":[
    \{"name":"Top","string":50,"body":\{"rod":\{"length":300,"wire":20}},"on":"ceiling"},
    \{"name":"Sun","string":50,"body":\{"shape":\{"grams":100,"width":40,"height":40,"form":"disc"}},"on":\{"rod":\{"name":"Top","at":300}}}
  ]}

  """

test "a file has a line for each piece" {
  expect encode(studio_with(rod("Top", 300, [(300, shape("Sun"))]))) == two_pieces.bytes
}

test "a studio reads back as it was" (seed: Seed) {
  studio = studio_with(random_mobile(seed), stocked().pile + [samples.two_tiers()])
  expect decode(encode(studio)) == studio
}

test "so does a shape of any form and size" (measured: Shape, string: Length) {
  studio = studio_with(Piece { name: "Sun", string, body: :shape(measured) })
  expect decode(encode(studio)) == studio
}

test "so does an empty studio, and one with rods 100 deep" {
  var chain = shape(`Last "one" ☾`)
  for tier in 0..100 { chain = rod("Rod {tier}", 100, [(0, chain)]) }
  studio = each(Studio.new(), studio_with(chain))
  expect decode(encode(studio)) == studio
}

fn reason_after(old_text: Str, new_text: Str) -> Text {
  _ = decode(two_pieces.replace(old_text, new_text)) catch e { return e.reason }
  "it was read"
}

test "a file that can't be built says why" {
  expect reason_after(`"at":300`, `"at":301`) == "piece 2: Top is only 300 mm long."
  expect reason_after(`"Sun"`, `"Top"`) == "piece 2: Another piece is called Top."
  expect reason_after(`"Top","at"`, `"Sun","at"`) == "piece 2: There's no rod called Sun."
  expect reason_after(`"grams":100`, each(`"grams":0`, `"grams":1.5`)).contains("grams")
  expect reason_after(`"form"`, `"colour"`).contains("isn't known")
}

test "a file from before there was a drop has none" { expect decode(two_pieces).drop is none }

test "the drop reads back, with or without a mobile" (drop: Length?) {
  var studio = each(Studio.new(), stocked())
  studio.drop = drop
  expect decode(encode(studio)) == studio
}

test "a file whose drop isn't a length is refused" {
  drop = each("0", "100001", "1.5", `"low"`)
  expect reason_after(`"pieces"`, "\"drop\":{drop},\"pieces\"").contains("drop")
}

test "a file from before there were loops has none, with or without a drop" {
  studio = decode(two_pieces.replace(`"pieces"`, each(`"pieces"`, `"drop":500,"pieces"`)))
  expect studio.mobile == rod("Top", 300, [(300, shape("Sun"))], loop_length: 0)
}

test "a loop reads back, in the mobile and in the pile" (loop_length: LoopLength) {
  studio = studio_with(rod("Top", 300, [], loop_length: loop_length), [
    rod("Spare", 100, [], loop_length: 1000 - loop_length),
  ])

  expect decode(encode(studio)) == studio
}

test "a file whose loop is out of range is refused" {
  written = each("-1", "1001", "1.5", `"big"`)
  expect reason_after(`"wire":20`, "\"wire\":20,\"loop_length\":{written}").contains("loop_length")
}

test "a damaged file is refused or read, and never panics" (position: u16, new_byte: u8?) {
  var bytes = encode(stocked())
  index = Int(position) % bytes.size
  if new_byte is some(byte) { bytes[index] = byte } else { bytes.truncate(index) }
  _ = decode(bytes) catch e { expect not e.reason.is_empty() }
}

test "a file with any byte changed to a digit is refused, or reads back the same" {
  var bytes = copy two_pieces.bytes
  bytes[each(0..two_pieces.size)] = each('0', '9')
  studio = decode(bytes) catch _ { return }
  expect decode(encode(studio)) == studio
}
