// Adjusting pieces and carrying them elsewhere, and undoing that.
import ./samples { pair, stocked, studio_with }
import ./window {
  app_after, down, erase, left, notice_after, right, screen_after, selected_line, studio_after, up,
}

test "the arrows slide a piece along its rod, and it stays selected as it passes another" {
  expect selected_line(screen_after("{down}{right}{right}")) == "├ Sun 20 50 120"
  expect selected_line(screen_after("{down.repeat(2)}{left.repeat(30)}{up}{right.repeat(25)}"))
    == "└ * Sun 250 50 120"
  expect notice_after("{down}{left}") == "Sun is at the end of Top."
  expect studio_after("{down}\r\t\t\t\t\t{erase}495\r{right}").get("Sun").spot == :rod("Top", 500)
  expect notice_after(left) == "Top isn't on a rod."
}

test "a string can be let out and taken in, but not to nothing" {
  expect selected_line(screen_after("++-")) == "Top 60 174 141"
  expect notice_after("-----") == "A string can't be 0 mm long."
  expect notice_after("-----{down}") == ""
}

test "a longer rod is heavier, and its pieces stay at its ends" {
  longer = studio_after("]".repeat(10))
  expect longer.rod("Top").hangers.map(hanger => hanger.at) == [0, 600]
  expect screen_after("]".repeat(10))
    .text()
    .contains("a 600 mm rod of 20 g/m wire, which weighs 12 g")
  expect notice_after("{down}]") == "Sun isn't a rod."
}

test "a flipped rod balances as far from its other end" {
  expect selected_line(screen_after("f")) == "Top 50 174 359"
}

test "shortening a rod brings a warning, and undoing it takes that away" {
  expect screen_after("[".repeat(35)).text().contains("Sun could strike")
  expect screen_after("[".repeat(35) + "u".repeat(35)).text() == screen_after("").text()
}

test "undo goes all the way back after many changes, and what's redone can be undone again" {
  expect studio_after("+".repeat(200) + "u".repeat(200)) == stocked()
  expect studio_after("+fuuUUu") == studio_after("+")
}

test "a shape from the pile goes to a rod's left end, its right end, or its widest gap" {
  fin_to_spare = "{down.repeat(6)} {down} "
  expect selected_line(screen_after(fin_to_spare)) == "└ Fin 0 50 7"
  expect studio_after("{down} {down.repeat(6)} {up.repeat(2)} {down} ").get("Fin").spot
    == :rod("Spare", 100)
  expect studio_after("{down.repeat(6)} {up.repeat(6)} ").get("Fin").spot == :rod("Top", 250)
}

test "a piece that's put down on a shape hangs beside it" {
  expect studio_after("{down.repeat(6)} {up.repeat(2)}\r").get("Fin").spot == :rod("Arm", 100)
}

test "w swaps the carried piece with the selected one" {
  swapped = studio_after("{down} {down.repeat(5)}w")
  expect swapped.get("Fin").spot == :rod("Top", 0) and swapped.get("Sun").spot == :pile
}

test "a rod can't hang from its own branch, and is still carried after that" {
  app = app_after(" {down.repeat(2)} ")
  expect app.notice == "Arm hangs below Top." and app.mode == :carrying("Top")
}

test "a rod can't be swapped with a piece below it" {
  app = app_after(" {down.repeat(3)}w")
  expect app.notice == "Moon hangs below Top." and app.studio.value == stocked()
}

test "a piece stays where it was after Escape, or if it's put down on itself" {
  app = app_after(each("{down} {down}\x1b", "{down}  "))
  expect app.studio.value == stocked() and app.mode is :browsing
}

test "the whole mobile can be taken down, and another hung in its place" {
  expect screen_after("t").text().contains("Nothing hangs")
  expect studio_after("t{up} {up.repeat(3)} ").get("Spare").spot == :ceiling
  expect notice_after("{down.repeat(6)} {up.repeat(7)} ") == "Top already hangs from the ceiling."
}

test "a rod can be shortened, but not to nothing" {
  start = studio_with(pair(wire: 6))
  expect studio_after("[".repeat(14), start).mobile == pair(10, wire: 6)

  app = app_after("[".repeat(15), start)
  expect app.notice == "A rod can't be 0 mm long." and app.studio.mobile == pair(10, wire: 6)
}

test "a piece can't be taken down twice" {
  expect notice_after("tt", studio_with(pair(wire: 6))) == "Bar is already in the pile."
}
